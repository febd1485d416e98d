// Small questions about the staff, owners and tracts.
part of state

pub fn State.former_names_of(self, user_id: Str) -> List<Name> {
  @former_names.get(user_id) else []
}

// How often someone on the staff has changed their own name.
pub fn State.rename_count(self, user_id: Str) -> Int {
  @former_names.read(user_id, names => names.size) else 0
}

pub fn State.owner_name(self, id: Str) -> Text {
  @owners.get(id)?.name else panic("an owner who is on record isn't deleted")
}

pub fn State.is_on_record(self, owner_id: Str) -> Bool {
  @tracts.count_by(it => it.owner, owner_id) > 0
    or @entries.count_by(it => it.owner, owner_id) > 0
    or @leases.all().values().any(saved => saved.closing?.ownership.parts.has(owner_id) == true)
}

pub fn State.has_share(self, tract_id: Str, owner_id: Str) -> Bool {
  // Both `record` and the rule that judges it call this, so a slip here would get past the rule.
  claim result == (@tracts.row(tract_id)?.ownership.parts.has(owner_id) == true)

  @tracts.get(tract_id) is some(tract) and tract.ownership.parts.has(owner_id)
}

pub fn State.ownership_under(self, saved: Lease) -> Ownership {
  if saved.closing is some(closing) { return closing.ownership }
  @tracts.get(saved.tract_id)?.ownership else panic("a tract with a lease isn't deleted")
}

// The ids of a tract's leases, open or closed.
pub fn State.leases_on(self, tract_id: Str) -> List<Text> {
  claim every id: Text { result.has(id) == (@leases.row(id)?.tract_id == tract_id) }

  @leases.all_with_key(it => it.tract, tract_id).keys()
}

// The ids of the leases that have a report about this owner, oldest first.
pub fn State.leases_about(self, owner_id: Str) -> List<Text> {
  // Both a rename and the rule that judges it call this, so a slip here would get past the rule.
  claim every lease_id: Text {
    result.has(lease_id) == any key: EntryKey {
      key.0 == lease_id
        and @entries.row(key)?.event is some(:reported(about, _) | :renamed(about, _, _))
        and about == owner_id
    }
  }

  var found = List<Text>()
  for (lease_id, _) in @entries.all_with_key(it => it.owner, owner_id).keys() {
    if found.last() != lease_id { found.push(lease_id) }
  }

  found
}
