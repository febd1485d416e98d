// What guards a lease's terms and its closing.
import server/saved_state { Tx }
import ../consent
import ../lease { Lease }
import ../roles { Role }
import ../state { State }

pub fn check(before: State, after: State, edit tx: Tx) {
  State { tracts, leases, .. } = after
  is_officer = tx.role >= Role.officer.rank()

  same_leases = leases.all_changes(before.leases, (_, _, _) => false)
  kept_leases = tx.keeps_rule("only an officer changes a lease", is_officer or same_leases)
  proved require kept_leases

  is_versioned = leases.all_changes(before.leases, (_, was, now) => {
    earlier = was else return true
    now is some(later) and earlier.may_become(later)
  })

  kept_versions = tx.keeps_rule("new terms get a new number, and the old are kept", is_versioned)
  proved require kept_versions

  stays_closed = leases.all_changes(before.leases, (_, was, now) => {
    earlier = was else return true
    earlier.closing is none or now == Lease { ..earlier, closing: none }
  })

  kept_closed = tx.keeps_rule("a closed lease can only be reopened", stays_closed)
  proved require kept_closed

  has_real_shares = leases.all_changes(before.leases, (_, _, now) => {
    saved = now else return true
    closing = saved.closing else return true
    tracts.get(saved.tract_id)?.ownership == closing.ownership
  })

  kept_shares = tx.keeps_rule("a lease closes with its tract's shares", has_real_shares)
  proved require kept_shares

  is_earned = leases.all_changes(before.leases, (id, _, now) => {
    saved = now else return true
    saved.closing?.ending != :approved or has_enough_signatures(after, id, saved)
  })

  kept_earned =
    tx.keeps_rule("a lease is approved only if signatures meet its threshold", is_earned)
  proved require kept_earned

  is_recorded = leases.all_changes(before.leases, (_, _, now) => {
    closing = now?.closing else return true
    (closing.approval is not none) == (closing.ending is :approved)
  })

  kept_record = tx.keeps_rule("a lease is approved with a record of consent", is_recorded)
  proved require kept_record
}

// It has its tract's shares, and the owners whose signatures stand hold enough of them.
fn has_enough_signatures(db: State, lease_id: Str, saved: Lease) -> Bool {
  claim result
    == (db.tracts.row(saved.tract_id)?.ownership == consent.shares_under(db, saved)
      and consent.meets_threshold(db, lease_id, saved))

  db.tracts.get(saved.tract_id)?.ownership == db.ownership_under(saved)
    and db.poll_of(lease_id, saved).verdict() is :met
}
