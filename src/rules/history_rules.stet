// What keeps the history whole and true.
import server/saved_state { Tx }
import ../history { Event }
import ../lease { Lease }
import ../state { EntryKey, State }

pub fn check(before: State, after: State, edit tx: Tx) {
  State { owners, tracts, leases, entries, .. } = after
  author_renames = before.rename_count(tx.user_id)

  only_added = entries.all_old_rows(before.entries, _ => false)
  kept_history = tx.keeps_rule("the history is never edited or erased", only_added)
  proved require kept_history

  names_author = entries.all_new_values(before.entries, it => it.author_id, id => id == tx.user_id)
    and entries.all_new_values(
      before.entries,
      it => it.author_renames,
      count => count == author_renames,
    )
  kept_authors = tx.keeps_rule("an entry names who recorded it", names_author)
  proved require kept_authors

  is_told = leases.all_changes(before.leases, (id, was, now) => {
    saved = now else return true
    entries.count_under(id) > before.entries.count_under(id)
      and history.events_between(was, saved).all(event => has_added(before, after, id, event))
  })

  kept_told = tx.keeps_rule("each change to a lease is added to its history", is_told)
  proved require kept_told

  is_rename_told = owners.all_changes(before.owners, (id, was, now) => {
    (some(earlier), some(later)) = (was, now) else return true
    event = Event.renamed(id, earlier.name, later.name)
    later.name == earlier.name
      or before.leases_about(id).all(lease_id => has_added(before, after, lease_id, event))
  })

  kept_names =
    tx.keeps_rule("each lease with a report about an owner tells of their rename", is_rename_told)
  proved require kept_names

  is_parcel_told = tracts.all_changes(before.tracts, (id, was, now) => {
    (some(earlier), some(later)) = (was, now) else return true
    if later.parcel == earlier.parcel { return true }
    event = Event.tract_changed(earlier.parcel, later.parcel)
    before.leases_on(id).all(lease_id => has_added(before, after, lease_id, event))
  })

  kept_parcels =
    tx.keeps_rule("each lease on a tract tells of a change to its details", is_parcel_told)
  proved require kept_parcels

  has_happened = entries.all_changes(before.entries, (key, _, now) => {
    entry = now else return true
    if entry.event is :reported(_, _) { return true }
    leases.get(key.0) is some(saved)
      and entry.version == saved.version()
      and has_changed(before, after, key.0, saved, entry.event)
  })

  kept_truth = tx.keeps_rule("the history tells of no change that wasn't made", has_happened)
  proved require kept_truth

  owners_stay =
    owners.all_changes(before.owners, (id, _, now) => now is not none or not after.is_on_record(id))
  tracts_stay = tracts.all_changes(
    before.tracts,
    (id, _, now) => now is not none or leases.count_by(it => it.tract, id) == 0,
  )
  tx.guard_rule("nothing that a record refers to is deleted", owners_stay and tracts_stay)
}

// Whether this lease has an entry for the event that's new since `before`.
fn has_added(before: State, after: State, lease_id: Str, event: Event) -> Bool {
  claim result == any key: EntryKey {
    key.0 == lease_id and before.entries.row(key) is none and after.entries.row(key)?.event == event
  }

  after.entries.keys_in(:under(lease_id))
    .any(key => not before.entries.has(key) and after.entries.get(key)?.event == event)
}

// Whether what this event tells of a lease has happened since `before`.
fn has_changed(before: State, after: State, lease_id: Str, saved: Lease, event: Event) -> Bool {
  match event {
    :renamed(id, was, now) =>
      was != now and before.owners.get(id)?.name == was and after.owners.get(id)?.name == now
    :tract_changed(was, now) => was != now
      and before.tracts.get(saved.tract_id)?.parcel == was
      and after.tracts.get(saved.tract_id)?.parcel == now
    else => history.events_between(before.leases.get(lease_id), saved).has(event)
  }
}
