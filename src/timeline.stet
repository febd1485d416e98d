// The history of a lease or of an owner, as it's shown. The newest entry comes first.
import time { Date }
import server/backend { User }
import ./access
import ./account
import ./history { Entry, Event }
import ./signing { Representative }
import ./state { EntryKey, State }

// A report was recorded under `owner_name`, and `name_today` is what that owner's card says now.
// Both are empty for any other event.
pub data Item {
  key id: Text,
  lease_id: Text,
  lease_title: Text,
  owner_name: Text,
  name_today: Text,
  author: Text,
  at: Moment,
  version: Int,
  is_current: Bool,
  event: Event,
}

pub data ShownRename { was: Text, now: Text, author: Text, at: Moment }

pub data ShownAppointment { representative: Representative?, day: Date, author: Text, at: Moment }

export query of_lease(user: User, db: State, id: Text) -> List<Item> {
  items_of(db, access.lease_history(db, user, id))
}

// This leaves out their renames, which each of their leases repeats.
export query of_owner(user: User, db: State, id: Text) -> List<Item> {
  items_of(db, access.owner_history(db, user, id)).filter(item => item.event is :reported(_, _))
}

export query renames_of(user: User, db: State, id: Text) -> List<ShownRename> {
  access.owner(db, user, id).renames.reversed().map(rename => ShownRename {
    was: rename.was,
    now: rename.now,
    author: account.name_of(db, rename.author_id),
    at: rename.at,
  })
}

export query appointments_of(user: User, db: State, id: Text) -> List<ShownAppointment> {
  access.owner(db, user, id).appointments.reversed().map(made => ShownAppointment {
    representative: made.representative,
    day: made.day,
    author: account.name_of(db, made.author_id),
    at: made.at,
  })
}

// Every rename since a report is in that report's lease, so undoing them on the way back through
// the history gives the name that it was recorded under.
fn items_of(db: State, newest_first: [(EntryKey, Entry)]) -> List<Item> {
  var items = List<Item>(), former_names = Map<Text, Text>()
  for (key, entry) in newest_first {
    if entry.event is :renamed(owner_id, was, _) { former_names[owner_id] = was }
    items.push(item_of(db, key, entry, former_names))
  }

  items
}

fn item_of(db: State, key: EntryKey, entry: Entry, former_names: Map<Text, Text>) -> Item {
  (lease_id, id) = key
  (lease_title, version) = db.leases.read(
    lease_id,
    it => (Text(it.current.terms.title), it.version()),
  ) else panic("a lease is never deleted")
  (owner_name, name_today) = if entry.event is :reported(owner_id, _) {
    today = db.owner_name(owner_id)
    (Text(former_names.get(owner_id) else today), today)
  } else {
    ("", "")
  }

  Item {
    id,
    lease_id,
    lease_title,
    owner_name,
    name_today,
    author: account.name_of(db, entry.author_id),
    at: entry.at,
    version: entry.version,
    is_current: entry.version == version,
    event: entry.event,
  }
}
