// Reading a lease's answers from its history. Each function claims to agree with consent.stet.
part of state

// The oldest comes first.
pub fn State.entries_about(self, lease_id: Str, owner_id: Str) -> List<Entry> {
  claim every entry in result {
    any key: EntryKey { key.0 == lease_id and @entries.row(key) == entry }
  }

  claim every key: EntryKey {
    if key.0 == lease_id
        and @entries.row(key) is some(entry)
        and entry.event is :reported(about, _)
        and about == owner_id {
      result.has(entry)
    }
  }

  claim every version: Int {
    history.shows_consent(result, owner_id, version)
      == consent.is_given(self, lease_id, version, owner_id)
  }

  claim every version: Int {
    history.shows_signature(result, owner_id, version)
      == consent.is_signed(self, lease_id, version, owner_id)
  }

  rows = @entries.all_with_key(it => it.lease_and_owner, (lease_id, owner_id)).to_list()
  prove every j in 0..rows.size {
    every i in 0..j { rows[i].0.1 < rows[j].0.1 }
  }

  prove every row in rows { row.0.0 == lease_id and @entries.row(row.0) == row.1 }
  prove every key: EntryKey {
    if key.0 == lease_id
        and @entries.row(key) is some(entry)
        and entry.event is :reported(about, _)
        and about == owner_id {
      any row in rows { row.0 == key }
    }
  }

  prove every version: Int {
    history.shows_signature(rows.map(row => row.1), owner_id, version)
      == consent.is_signed(self, lease_id, version, owner_id)
  } by {
    consent.rows_show_signature(self, rows, lease_id, version, owner_id)
  }

  rows.map(row => row.1)
}

// Only these count toward where an owner stands.
pub fn State.current_reports(self, lease_id: Str, saved: Lease, owner_id: Str) -> List<Report> {
  claim history.ends_in_consent(result)
    == consent.is_given(self, lease_id, saved.version(), owner_id)
  claim history.ends_in_signature(result)
    == consent.is_signed(self, lease_id, saved.version(), owner_id)
  claim every report: Report {
    result.has(report) == any key: EntryKey {
      key.0 == lease_id and consent.report_at(self, key, saved.version(), owner_id) == report
    }
  }

  entries = @entries_about(lease_id, owner_id)
  proof history.picking_keeps_consent(entries, owner_id, saved.version())
  proof history.picking_keeps_signature(entries, owner_id, saved.version())
  history.reports_under(entries, owner_id, saved.version())
}

// Each owner's stake in a lease, and where they stand on its current terms.
pub fn State.poll_of(self, lease_id: Str, saved: Lease) -> Poll {
  claim every stake in result.stakes {
    (stake.stance is :awaiting_signature | :signed)
      == consent.is_given(self, lease_id, saved.version(), stake.owner_id)
  }

  claim every stake in result.stakes {
    (stake.stance is :signed) == consent.is_signed(self, lease_id, saved.version(), stake.owner_id)
  }

  // Every owner is counted once, for just what they hold.
  claim consent.shares_under(self, saved) is some(shares)
    and result.whole == shares.whole
    and result.stakes.size == shares.parts.size
    and every i, held in shares.parts.entry_list() {
      result.stakes[i].owner_id == held.key and result.stakes[i].parts == held.value
    }

  claim consent.shares_under(self, saved) is some(shares)
    and result.agreed() == consent.parts_given(self, lease_id, saved.version(), shares)
  claim consent.shares_under(self, saved) is some(shares)
    and result.in_writing() == consent.parts_signed(self, lease_id, saved.version(), shares)
  claim result.threshold == saved.current.terms.threshold
  claim result.meets(result.agreed()) == consent.has_enough_consent(self, lease_id, saved)
  claim result.meets(result.in_writing()) == consent.meets_threshold(self, lease_id, saved)

  owned = @ownership_under(saved)
  stakes = owned.parts.map((owner_id, parts) => {
    reports = @current_reports(lease_id, saved, owner_id)
    Stake { owner_id, parts, stance: history.stance(reports) }
  })

  Poll { threshold: saved.current.terms.threshold, whole: owned.whole, stakes }
}

pub fn State.may_withdraw(self, lease_id: Str, version: Int, owner_id: Str) -> Bool {
  saved = @leases.get(lease_id) else return false
  saved.closing?.ending != :approved
    and saved.version() == version
    and history.stance(@current_reports(lease_id, saved, owner_id)).is_consenting()
}
