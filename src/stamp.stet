// Who made a change, and when. Every row that says so is made here.
import time { Date }
import server/saved_state { Tx }
import ./history { Entry, Event }
import ./signing { Appointment, Representative }
import ./state { Rename, State }
import ./texts { Name }

// `author_renames` is how often the author had changed their own name by then, which tells what
// they were called. Each row saves these as fields of its own. Saving a Stamp there instead would
// take an upgrade of every data folder, after which no earlier release could open it.
pub type Stamp { author_id: Text, author_renames: Int, at: Moment }

pub fn Stamp.new(db: State, tx: Tx) -> Stamp {
  Stamp { author_id: tx.user_id, author_renames: db.rename_count(tx.user_id), at: tx.now }
}

pub fn Stamp.entry(self, version: Int, event: Event) -> Entry {
  Stamp { author_id, author_renames, at } = self
  Entry { version, event, author_id, author_renames, at }
}

pub fn Stamp.rename(self, was: Name, now: Name) -> Rename {
  Stamp { author_id, author_renames, at } = self
  Rename { was, now, author_id, author_renames, at }
}

pub fn Stamp.appointment(self, representative: Representative?, day: Date) -> Appointment {
  Stamp { author_id, author_renames, at } = self
  Appointment { representative, day, author_id, author_renames, at }
}
