// Adding entries to leases' histories.
part of state

pub fn State.add_entry(
  edit self,
  edit tx: saved_state.Tx,
  lease_id: Str,
  version: Int,
  event: Event,
) {
  entry = Stamp(self, tx).entry(version, event)
  @entries.insert((lease_id, tx.new_id()), entry)
}

// For a change that's made elsewhere, but alters what these leases show, whether open or closed.
pub fn State.add_to_histories(edit self, edit tx: saved_state.Tx, lease_ids: [Text], event: Event) {
  claim identical(self, State { ..old self, entries: @entries })
  claim tx.user_id == (old tx).user_id and tx.role == (old tx).role and tx.now == (old tx).now
  claim @adds_only(old self, event, tx.user_id)
  claim every lease_id in lease_ids { @has_new_entry(old self, lease_id) }

  for done, lease_id in lease_ids {
    invariant @adds_only(old self, event, tx.user_id)
    invariant every i in 0..done { @has_new_entry(old self, lease_ids[i]) }

    version = @leases.get(lease_id)?.version() else panic("a lease is never deleted")
    @add_entry(edit tx, lease_id, version, event)
  }
}

// The earlier entries are as they were, and each new one tells of this event.
spec fn State.adds_only(self, before: State, event: Event, author_id: Str) -> Bool {
  every key: EntryKey {
    if before.entries.row(key) is some(earlier) {
      @entries.row(key) is some(entry) and identical(entry, earlier)
    } else if @entries.row(key) is some(entry) {
      entry.event == event
        and entry.author_id == author_id
        and entry.author_renames == before.rename_count(author_id)
        and @leases.row(key.0) is some(saved)
        and entry.version == saved.version()
    }
  }
}

spec fn State.has_new_entry(self, before: State, lease_id: Str) -> Bool {
  any key: EntryKey {
    key.0 == lease_id and before.entries.row(key) is none and @entries.row(key) is not none
  }
}
