// What consent means, for claims. It's read straight from the saved rows, with no index and none of
// the code that counts answers, so a slip in that code can't change this too.
import time { Date }
import ./history { Entry, Report }
import ./lease { Lease }
import ./ownership { Ownership }
import ./poll { Threshold }
import ./state { EntryKey, State }

// The report that's saved under this key, if it's about this owner and this version of the terms.
pub spec fn report_at(db: State, key: EntryKey, version: Int, owner_id: Str) -> Report? {
  entry = db.entries.row(key) else return none
  entry.report_on(owner_id, version)
}

// They've agreed to this version, and nothing that was recorded later takes that back.
pub spec fn is_given(db: State, lease_id: Str, version: Int, owner_id: Str) -> Bool {
  any key: EntryKey {
    key.0 == lease_id
      and report_at(db, key, version, owner_id)?.outcome == :agrees
      and every later: EntryKey {
        if later.0 == lease_id
            and later.1 > key.1
            and report_at(db, later, version, owner_id) is some(report) {
          report.outcome is :no_reply | :spoke
        }
      }
  }
}

// They've signed this version, and nothing that was recorded later is a no or a void.
pub spec fn is_signed(db: State, lease_id: Str, version: Int, owner_id: Str) -> Bool {
  any key: EntryKey {
    key.0 == lease_id
      and report_at(db, key, version, owner_id) is some(given)
      and given.outcome is :agrees
      and given.signature is not none
      and every later: EntryKey {
        if later.0 == lease_id
            and later.1 > key.1
            and report_at(db, later, version, owner_id) is some(report) {
          report.outcome is :no_reply | :spoke | :agrees
        }
      }
  }
}

// They're on record as declining this version, or withdrawing, on a later day than this one.
pub spec fn is_refused_after(
  db: State,
  lease_id: Str,
  version: Int,
  owner_id: Str,
  day: Date,
) -> Bool {
  any key: EntryKey {
    key.0 == lease_id
      and report_at(db, key, version, owner_id) is some(report)
      and report.outcome is :declines | :withdraws
      and report.day > day
  }
}

// A lease goes by the shares that it closed with, or else by its tract's.
pub spec fn shares_under(db: State, saved: Lease) -> Ownership? {
  if saved.closing is some(closing) { return closing.ownership }
  db.tracts.row(saved.tract_id)?.ownership
}

// How many parts are held by owners who consent to the current terms.
pub spec fn parts_given(db: State, lease_id: Str, version: Int, owned: Ownership) -> Int {
  owned.parts.entry_list().sum(held => {
    if is_given(db, lease_id, version, held.key) { held.value.value() } else { 0 }
  })
}

// How many parts are held by owners whose signatures stand.
pub spec fn parts_signed(db: State, lease_id: Str, version: Int, owned: Ownership) -> Int {
  owned.parts.entry_list().sum(held => {
    if is_signed(db, lease_id, version, held.key) { held.value.value() } else { 0 }
  })
}

// Only signatures meet a threshold.
pub spec fn meets_threshold(db: State, lease_id: Str, saved: Lease) -> Bool {
  owned = shares_under(db, saved) else return false
  is_enough(
    parts_signed(db, lease_id, saved.version(), owned),
    owned,
    saved.current.terms.threshold,
  )
}

// It would be met if everyone who consents had signed.
pub spec fn has_enough_consent(db: State, lease_id: Str, saved: Lease) -> Bool {
  owned = shares_under(db, saved) else return false
  is_enough(parts_given(db, lease_id, saved.version(), owned), owned, saved.current.terms.threshold)
}

spec fn is_enough(parts: Int, owned: Ownership, threshold: Threshold) -> Bool {
  held = parts * threshold.share.denominator.value()
  wanted = threshold.share.numerator.value() * owned.whole.value()
  held > wanted or (held == wanted and threshold.comparison is :at_least)
}

// No entry is waiting under a number that a lease hasn't reached, to count once it does.
pub spec fn has_only_issued_versions(db: State) -> Bool {
  every key: EntryKey {
    if db.entries.row(key) is some(entry) {
      db.leases.row(key.0) is some(saved) and entry.version <= saved.version()
    }
  }
}

// No report counts toward a lease that's new since `before`, or whose terms have changed.
pub spec fn new_terms_start_afresh(before: State, after: State) -> Bool {
  every id: Text {
    if after.leases.row(id) is some(saved) and before.leases.row(id)?.current != saved.current {
      every key: EntryKey {
        every owner_id: Text {
          key.0 != id or report_at(after, key, saved.version(), owner_id) is none
        }
      }
    }
  }
}

// ## Lemmas

pub proof fn a_new_store_has_only_issued_versions() { claim has_only_issued_versions(State {}) }

pub proof fn only_reports_count(before: State, after: State, lease_id: Str, version: Int) {
  require every key: EntryKey {
    every owner_id: Text {
      report_at(before, key, version, owner_id) == report_at(after, key, version, owner_id)
    }
  }

  claim every owned: Ownership {
    parts_signed(before, lease_id, version, owned) == parts_signed(after, lease_id, version, owned)
  }

  prove every owner_id: Text {
    is_signed(before, lease_id, version, owner_id) == is_signed(after, lease_id, version, owner_id)
  }
}

// If these are an owner's rows, in order, then they show a signature just when the store does.
pub proof fn rows_show_signature(
  db: State,
  rows: [(EntryKey, Entry)],
  lease_id: Str,
  version: Int,
  owner_id: Str,
) {
  require every j in 0..rows.size {
    every i in 0..j { rows[i].0.1 < rows[j].0.1 }
  }

  require every row in rows { row.0.0 == lease_id and db.entries.row(row.0) == row.1 }
  require every key: EntryKey {
    if key.0 == lease_id and report_at(db, key, version, owner_id) is not none {
      any row in rows { row.0 == key }
    }
  }

  claim history.shows_signature(rows.map(row => row.1), owner_id, version)
    == is_signed(db, lease_id, version, owner_id)
}
