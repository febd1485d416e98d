// Closing a lease, and reopening it.
import calls { Seen }
import server/backend { Tx, User }
import ./access
import ./account
import ./consent
import ./lease { Approval, Closing, Ending, Lease }
import ./records { Approver }
import ./state { State }

// Shows whether a screen is out of date. Whatever happens to a lease adds to its history, but its
// figures also follow the tract's shares. A closed lease's don't, so it has no `share_changes`.
pub data Revision { lease_id: Text, entry_count: Int, share_changes: Int? }

pub fn Revision.new(db: State, lease_id: Str, saved: Lease) -> Revision {
  Revision {
    lease_id,
    entry_count: db.entries.count_under(lease_id),
    share_changes: if saved.closing is none {
      db.tracts.get(saved.tract_id)?.share_changes
    } else {
      none
    },
  }
}

export mutation close(
  user: User,
  edit db: State,
  edit tx: Tx,
  seen: Seen<Revision>,
  ending: Ending,
) {
  // The officer has seen the whole history, and the shares as they are.
  claim if succeeds {
    seen.value.entry_count == (old db).entries.count_in(:under(seen.value.lease_id))
      and (old db).leases.row(seen.value.lease_id) is some(open)
      and db.tracts.row(open.tract_id) is some(tract)
      and seen.value.share_changes == tract.share_changes
  }

  claim if succeeds {
    db.leases.row(seen.value.lease_id) is some(closed)
      and closed.closing?.ending == ending
      and (ending is :dropped or consent.meets_threshold(db, seen.value.lease_id, closed))
  }

  // An approval keeps a true record of that moment, and says who made it and when.
  claim if succeeds and ending is :approved {
    (old db).leases.row(seen.value.lease_id) is some(open)
      and db.leases.row(seen.value.lease_id)?.closing?.approval is some(kept)
      and records.is_true(kept.record, old db, seen.value.lease_id, open)
      and kept.approver.name == ((old db).names.row((old tx).user_id) else "")
      and kept.approver.at == (old tx).now
  }

  access.check_officer(tx, "close a lease")
  id = seen.value.lease_id
  saved = access.open_lease(db, user, id)
  if ending is :approved and db.poll_of(id, saved).verdict() is not :met {
    fail calls.invalid(
      "The threshold isn't met by signed consents, so this lease can't be closed as approved."
    )
  }

  seen.check_unchanged(Revision(db, id, saved))
  var approval: Approval? = none
  if ending is :approved {
    approver = Approver { name: account.name_of(db, tx.user_id), at: tx.now }
    approval = Approval { approver, record: Frozen.of(records.draft(db, user, id, saved)) }
  }

  db.leases.put(id, Lease {
    ..saved,
    closing: Closing { ending, ownership: db.ownership_under(saved), approval },
  })

  db.add_entry(edit tx, id, saved.version(), :closed(ending))
  proof consent.only_reports_count(old db, db, id, saved.version())
}

// The answers stand, and weigh what each owner holds now.
export mutation reopen(user: User, edit db: State, edit tx: Tx, seen: Seen<Revision>) {
  access.check_officer(tx, "reopen a lease")
  id = seen.value.lease_id
  saved = access.lease(db, user, id)
  if saved.closing is none { fail calls.invalid("This lease is already open.") }

  seen.check_unchanged(Revision(db, id, saved))
  db.leases.put(id, Lease { ..saved, closing: none })
  db.add_entry(edit tx, id, saved.version(), :reopened)
}
