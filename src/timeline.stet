// The history of a lease or of an owner, as it's shown. The newest entry comes first.
import server/backend { User }
import ./access
import ./account
import ./history { Entry, Event }
import ./state { EntryKey, State }

// `owner_name` is empty if the event isn't about one owner.
pub data Item {
  key id: Text,
  lease_id: Text,
  lease_title: Text,
  owner_name: Text,
  author: Text,
  at: Moment,
  version: Int,
  is_current: Bool,
  event: Event,
}

export query of_lease(user: User, db: State, id: Text) -> List<Item> {
  access.lease_history(db, user, id).map(((key, entry)) => item_of(db, key, entry))
}

export query of_owner(user: User, db: State, id: Text) -> List<Item> {
  access.owner_history(db, user, id).map(((key, entry)) => item_of(db, key, entry))
}

fn item_of(db: State, key: EntryKey, entry: Entry) -> Item {
  (lease_id, id) = key
  (lease_title, version) = db.leases.read(
    lease_id,
    it => (Text(it.current.terms.title), it.version()),
  ) else panic("a lease is never deleted")
  Item {
    id,
    lease_id,
    lease_title,
    owner_name: if entry.event is :reported(owner_id, _) { db.owner_name(owner_id) } else { "" },
    author: account.name_of(db, entry.author_id),
    at: entry.at,
    version: entry.version,
    is_current: entry.version == version,
    event: entry.event,
  }
}
