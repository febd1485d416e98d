// The contact book.
import fields
import icons { Icon }
import extra/data_table { column }
import ../../src/account
import ../../src/owners { ListedOwner }
import ./layout { Office }
import ./owner_forms { NewOwner }

data Row { id: Text, name: Text, phone: Text, email: Text, address: Text }

Row is fields.Fields

fn Row.new(owner: ListedOwner) -> Row {
  contact = owner.card.contact
  Row {
    id: owner.id,
    name: owner.card.name,
    phone: contact.phone,
    email: contact.email,
    address: contact.address,
  }
}

view OwnersScreen() at "/owners" in Office {
  live me = await Server.account.me()
  live book = await Server.owners.list()
  live columns = [
    column("name", "Owner"),
    column("phone", "Phone number"),
    column("email", "Email address"),
    column("address", "Address", cell_class: "wrap"),
  ]
  live table =
    data_table.table(@book.map(owner => Row(owner)), row => row.id, @columns, default_sort: "name")
  var is_adding = false

  <title>"Owners"</title>
  <header>
    <hgroup>
      <h1>"Owners"</h1><p>"Each person has one card, however many tracts they share in."</p>
    </hgroup>
    if @me.is_officer {
      <button class="primary" on.click={@is_adding = true}>
        <Icon name={icons.plus}/>"Add an owner"
      </button>
    }
  </header>
  <data_table.DataTable table={@table} label="Contact book" empty="The contact book is empty.">
    view cell(row, field) {
      match field {
        "name" => <a class="owner-name row-link" href="/owners/{row.id}">{row.name}</a>
        else => "{@table.cell_text(row, field)}"
      }
    }
  </data_table.DataTable>
  if @is_adding { <NewOwner on.close={@is_adding = false}/> }
}
