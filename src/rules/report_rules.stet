// What guards the contacts and answers that staff record.
import time { Date }
import server/saved_state { Tx }
import ../consent
import ../history
import ../signing { Signer }
import ../state { Owner, State }

pub fn check(before: State, after: State, edit tx: Tx) {
  State { owners, entries, .. } = after

  is_current = entries.all_changes(before.entries, (key, _, now) => {
    entry = now else return true
    :reported(owner_id, report) = entry.event else return true
    is_asking(after, key.0, entry.version, owner_id)
      or (report.outcome is :withdraws and before.may_withdraw(key.0, entry.version, owner_id))
  })

  kept_current = tx.keeps_rule(
    "only an owner answers, and only to an open lease's current terms, unless it's to withdraw",
    is_current,
  )
  proved require kept_current

  is_timely = entries.all_changes(before.entries, (key, _, now) => {
    entry = now else return true
    :reported(owner_id, report) = entry.event else return true
    report.outcome is not :agrees
      or not has_refusal_after(before, key.0, entry.version, owner_id, report.day)
  })

  kept_refusals = tx.keeps_rule("a consent that arrives late doesn't undo a no", is_timely)
  proved require kept_refusals

  is_entitled = entries.all_changes(before.entries, (_, _, now) => {
    entry = now else return true
    :reported(owner_id, report) = entry.event else return true
    signature = report.signature else return true
    report.outcome is :agrees
      and owners.get(owner_id) is some(owner)
      and may_sign(signature.signer, owner, report.day)
  })

  kept_signers = tx.keeps_rule("only the person entitled to sign a consent does", is_entitled)
  proved require kept_signers
}

fn is_asking(db: State, lease_id: Str, version: Int, owner_id: Str) -> Bool {
  saved = db.leases.get(lease_id) else return false
  saved.closing is none and saved.version() == version and db.has_share(saved.tract_id, owner_id)
}

fn has_refusal_after(db: State, lease_id: Str, version: Int, owner_id: Str, day: Date) -> Bool {
  claim result == consent.is_refused_after(db, lease_id, version, owner_id, day)

  reports = history.reports_under(db.entries_about(lease_id, owner_id), owner_id, version)
  reports.any(report => report.outcome is :declines | :withdraws and report.day > day)
}

// This judges what `Entitlement` works out, so it mustn't use that.
fn may_sign(signer: Signer, owner: Owner, day: Date) -> Bool {
  last = owner.appointments.last()
  if last is some(change) and day < change.day { return false }
  named = last?.representative else return signer.name == owner.name and signer.capacity is none
  signer.name == named.name and signer.capacity == named.capacity
}
