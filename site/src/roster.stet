// Every owner of a lease's tract, and where they stand.
import fields
import locale
import time { Date }
import extra/data_table { column, FilterOption }
import ../../src/poll { Stance }
import ../../src/standings { LeasePage, Standing }
import ../../src/state { Contact }
import ./parts { ShareText }
import ./words

data Row { owner: Standing, weight: F64, last_contact: Date?, follow_up: Date? }

Row is fields.Fields

fn Row.new(owner: Standing) -> Row {
  Row {
    owner,
    weight: owner.holding.share.roughly(),
    last_contact: owner.latest?.day,
    follow_up: owner.latest?.follow_up,
  }
}

// `on.report` gets an owner's id.
pub view Roster(page: LeasePage, on.report: Text) {
  live rows = page.owners.map(owner => Row(owner))
  live table = data_table.table(
    @rows,
    row => row.owner.holding.owner_id,
    columns(page.summary.ending is none),
    default_sort: "-weight",
  )
  live reached = page.owners.count(owner => owner.stance is not :not_reached)

  <data_table.DataTable
    table={@table}
    label="Owners and their answers"
    empty="This tract has no listed owners yet."
  >
    view buttons() {
      <span class="muted">
        "{@reached} of {page.owners.size.with_noun("owner", "owners")} reached"
      </span>
    }
    view cell(row, field) {
      holding = row.owner.holding
      match field {
        "owner.holding.name" => <div class="two-lines">
          <a class="owner-name" href="/owners/{holding.owner_id}">{holding.name}</a>
          <small><Reach contact={row.owner.contact}/></small>
        </div>
        "weight" => <ShareText share={holding.share}/>
        "owner.stance" => <Answer owner={row.owner}/>
        "last_contact" => if row.owner.latest is some(report) {
          <div class="two-lines">
            {locale.date(report.day)}<small>{words.report(report)}</small>
          </div>
        }
        "follow_up" => if row.follow_up is some(day) { {locale.date(day)} }
        "actions" => <button
          class="small"
          aria-label="Record for {holding.name}"
          on.click={on.report(holding.owner_id)}
        >
          "Record"
        </button>
        else => "{@table.cell_text(row, field)}"
      }
    }
  </data_table.DataTable>
}

fn columns(is_open: Bool) -> List<data_table.Column> {
  stances =
    Stance.all.map(stance => FilterOption { value: stance.name, label: words.stance(stance) })
  var shown: List<data_table.Column> = [
    column("owner.holding.name", "Owner", also_shows: ["owner.contact.phone"]),
    column("weight", "Share", searchable: false),
    column("owner.stance", "Answer", options: stances),
    column("last_contact", "Last contact"),
    column("follow_up", "Follow up"),
  ]
  if is_open { shown.push(data_table.actions_column("Record", width: 96)) }
  shown
}

view Answer(owner: Standing) {
  <div class="two-lines">
    <StanceBadge stance={owner.stance}/>
    if owner.answer is none and owner.set_aside is some(earlier) {
      <small class="set-aside">"{words.report(earlier)} under earlier terms"</small>
    }
  </div>
}

pub view StanceBadge(stance: Stance) {
  <span class="stance badge {tone(stance)}">{words.stance(stance)}</span>
}

table tone(stance: Stance) -> Literal {
  :not_reached           => ""
  :reached               => "warning"
  :awaiting_signature    => "hue-1"
  :signed                => "success"
  :declines or :withdrew => "danger"
}

// The quickest way that the office has to reach someone.
pub view Reach(contact: Contact) {
  if not contact.phone.is_blank() {
    <a href="tel:{contact.phone}">{contact.phone}</a>
  } else if not contact.email.is_blank() {
    <a href="mailto:{contact.email}">{contact.email}</a>
  } else if not contact.address.is_blank() {
    "Mailing address only"
  } else {
    "No contact details"
  }
}
