// The list of tracts.
import fields
import icons { Icon }
import locale
import extra/data_table { column }
import ../../share/fraction { Fraction }
import ../../src/account
import ../../src/state { Parcel }
import ../../src/tracts { ListedTract }
import ./layout { Office }
import ./parts { ShareText }
import ./tract_forms { NewTract }

data Row { id: Text, parcel: Parcel, owner_count: Int, listed: Fraction, weight: F64 }

Row is fields.Fields

fn Row.new(tract: ListedTract) -> Row {
  ListedTract { id, parcel, owner_count, listed } = tract
  Row { id, parcel, owner_count, listed, weight: listed.roughly() }
}

view TractsScreen() at "/tracts" in Office {
  live me = await Server.account.me()
  live all_tracts = await Server.tracts.list()
  live columns = [
    column("parcel.name", "Tract"),
    column("parcel.location", "Location", cell_class: "wrap"),
    column("parcel.acres", "Acres"),
    column("owner_count", "Co-owners"),
    column("weight", "Shares entered", searchable: false),
  ]
  live table = data_table.table(
    @all_tracts.map(tract => Row(tract)),
    row => row.id,
    @columns,
    default_sort: "parcel.name",
  )
  var is_adding = false

  <title>"Tracts"</title>
  <header>
    <hgroup>
      <h1>"Tracts"</h1><p>"Open a tract to see who owns it, and the leases proposed on it."</p>
    </hgroup>
    if @me.is_officer {
      <button class="primary" on.click={@is_adding = true}>
        <Icon name={icons.plus}/>"Add a tract"
      </button>
    }
  </header>
  <data_table.DataTable table={@table} label="All tracts" empty="No tracts have been entered yet.">
    view cell(row, field) {
      match field {
        "parcel.name" => <a class="row-link" href="/tracts/{row.id}">{row.parcel.name}</a>
        "parcel.acres" => if row.parcel.acres is some(acres) { {locale.number(acres)} }
        "weight" => <ShareText share={row.listed}/>
        else => "{@table.cell_text(row, field)}"
      }
    }
  </data_table.DataTable>
  if @is_adding { <NewTract on.close={@is_adding = false}/> }
}
