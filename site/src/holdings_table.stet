// The table of a tract's owners, with an officer's menu for each.
import calls
import fields
import icons { Icon }
import extra/data_table { column }
import widgets/dialog
import widgets/menus
import ../../src/shares
import ../../src/tracts { Holding, TractPage }
import ./heirs_form { HeirsForm }
import ./parts { ShareText }
import ./share_forms { ShareEditor }

data Row { holding: Holding, weight: F64 }

Row is fields.Fields

type Form = share | heirs

pub view HoldingsTable(tract: TractPage, is_officer: Bool) {
  live rows = tract.holdings.map(holding => Row { holding, weight: holding.share.roughly() })
  live table = data_table.table(
    @rows,
    row => row.holding.owner_id,
    columns(is_officer),
    default_sort: "-weight",
  )

  // The form that's open, and the id of the owner that it's for.
  var open_form: (Form, Text)? = none

  <data_table.DataTable table={@table} label="Shares" empty="No owners have been entered yet.">
    view cell(row, field) {
      holding = row.holding
      match field {
        "holding.name" => <a class="owner-name" href="/owners/{holding.owner_id}">{holding.name}</a>
        "weight" => <ShareText share={holding.share}/>
        else => <HoldingMenu
          tract_id={tract.id}
          holding={holding}
          on.open={@open_form = (value, holding.owner_id)}
        />
      }
    }
  </data_table.DataTable>
  if @open_form is some((kind, owner_id))
      and tract.holdings.first_where(it => it.owner_id == owner_id) is some(holding) {
    match kind {
      :heirs => <HeirsForm tract_id={tract.id} holding={holding} on.close={@open_form = none}/>
      :share => <ShareEditor tract_id={tract.id} holding={holding} on.close={@open_form = none}/>
    }
  }
}

fn columns(is_officer: Bool) -> List<data_table.Column> {
  var shown: List<data_table.Column> = [
    column("holding.name", "Owner"),
    column("weight", "Share", searchable: false),
  ]
  if is_officer { shown.push(data_table.actions_column("Changes")) }
  shown
}

view HoldingMenu(tract_id: Str, holding: Holding, on.open: Form) {
  live decision = calls.deciding_on(holding)

  action remove() {
    skip if running

    question = "Take {holding.name} off this tract?"
    detail =
      "Their {holding.share} will have no listed owner, and won't count toward any open lease."
    if await dialog.confirm(question, detail, accept: "Take off", is_destructive: true) {
      await Server.shares.remove(tract_id, @decision.seen)
    }
  }

  <menus.Menu class="ghost icon small" aria-label="Change {holding.name}">
    view label() { <Icon name={icons.ellipsis}/> }
    <menus.MenuItem on.click={on.open(:share)}>"Correct the share"</menus.MenuItem>
    <menus.MenuItem on.click={on.open(:heirs)}>"Pass to heirs"</menus.MenuItem>
    <menus.MenuItem on.click={remove()}>"Take off this tract"</menus.MenuItem>
  </menus.Menu>
}
