// The history of a lease or of an owner, as it's shown. The newest entry comes first.
import time { Date }
import server/backend { User }
import ../share/recorded_name { RecordedName }
import ./access
import ./account
import ./history { Entry, Event }
import ./signing { Representative }
import ./state { EntryKey, State }

// Only a report has an `owner`.
pub data Item {
  key id: Text,
  lease_id: Text,
  lease_title: Text,
  owner: RecordedName?,
  author: Text,
  at: Moment,
  version: Int,
  is_current: Bool,
  event: Event,
}

pub data ShownRename { was: Text, now: Text, author: Text, at: Moment }

pub data ShownAppointment { representative: Representative?, day: Date, author: Text, at: Moment }

export query of_lease(user: User, db: State, id: Text) -> List<Item> {
  items_of(db, access.lease_history(db, user, id))
}

// This leaves out their renames, which each of their leases repeats.
export query of_owner(user: User, db: State, id: Text) -> List<Item> {
  items_of(db, access.owner_history(db, user, id)).filter(item => item.event is :reported(_, _))
}

export query renames_of(user: User, db: State, id: Text) -> List<ShownRename> {
  access.owner(db, user, id).renames.reversed().map(rename => ShownRename {
    was: rename.was,
    now: rename.now,
    author: author_of(db, rename.author_id, rename.author_renames),
    at: rename.at,
  })
}

export query appointments_of(user: User, db: State, id: Text) -> List<ShownAppointment> {
  access.owner(db, user, id).appointments.reversed().map(made => ShownAppointment {
    representative: made.representative,
    day: made.day,
    author: author_of(db, made.author_id, made.author_renames),
    at: made.at,
  })
}

fn author_of(db: State, id: Str, renames: Int) -> Text {
  (then, today) = (account.name_after(db, id, renames), account.name_of(db, id))
  RecordedName { then, today }.worded()
}

// Every rename since a report is in that report's lease, so undoing them on the way back through
// the history gives the name that it was recorded under.
fn items_of(db: State, newest_first: [(EntryKey, Entry)]) -> List<Item> {
  var items = List<Item>(), owner_names_then = Map<Text, Text>()
  for (key, entry) in newest_first {
    if entry.event is :renamed(owner_id, was, _) { owner_names_then[owner_id] = was }
    items.push(item_of(db, key, entry, owner_names_then))
  }

  items
}

fn item_of(db: State, key: EntryKey, entry: Entry, owner_names_then: Map<Text, Text>) -> Item {
  (lease_id, id) = key
  (lease_title, version) = db.leases.read(
    lease_id,
    it => (Text(it.current.terms.title), it.version()),
  ) else panic("a lease is never deleted")
  var owner: RecordedName? = none
  if entry.event is :reported(owner_id, _) {
    today = db.owner_name(owner_id)
    owner = RecordedName { then: owner_names_then.get(owner_id) else today, today }
  }

  Item {
    id,
    lease_id,
    lease_title,
    owner,
    author: author_of(db, entry.author_id, entry.author_renames),
    at: entry.at,
    version: entry.version,
    is_current: entry.version == version,
    event: entry.event,
  }
}
