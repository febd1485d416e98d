// An officer's changes to a lease.
import calls { Edit }
import time { Date }
import server/backend { Tx, User }
import ./access
import ./dates
import ./lease { Lease, Terms, Version }
import ./state { State }

// The first terms may be dated in the past, for a lease that was already going round on paper.
export mutation propose(
  user: User,
  edit db: State,
  edit tx: Tx,
  tract_id: Text,
  terms: Terms,
  issued_on: Date,
) -> Text {
  claim if succeeds {
    db.leases.row(result) is some(saved)
      and saved.tract_id == tract_id
      and saved.current.terms == terms
  }

  access.check_officer(tx, "propose a lease")
  _ = access.tract(db, user, tract_id)
  dates.check_has_come(issued_on, tx.now, "issued_on")
  id = tx.new_id()
  db.leases.insert(id, Lease { tract_id, current: Version { terms, issued_on } })
  db.add_entry(edit tx, id, 1, :terms_issued)
  id
}

// An answer counts only toward the version that it was given to, so a new one sets them all aside.
export mutation revise(
  user: User,
  edit db: State,
  edit tx: Tx,
  id: Text,
  today: Date,
  change: Edit<Terms>,
) -> Terms {
  // The terms that the officer is told were saved are the current ones, whichever part has changed.
  claim if succeeds { db.leases.row(id)?.current.terms == result }

  access.check_officer(tx, "change a lease's terms")
  saved = access.open_lease(db, user, id)
  terms = change.over(saved.current.terms)
  if terms == saved.current.terms { return terms }

  dates.check_is_today(today, tx.now)
  current = Version { terms, issued_on: max(today, saved.current.issued_on) }
  db.leases.put(id, Lease { ..saved, current, earlier: saved.earlier + [saved.current] })
  db.add_entry(edit tx, id, saved.version() + 1, :terms_issued)
  terms
}

// The first version comes first, and the current one last.
export query versions(user: User, db: State, id: Text) -> List<Version> {
  saved = access.lease(db, user, id)
  saved.earlier + [saved.current]
}
