// The ways to find a row other than by its key.
part of state

pub data OwnerIndexes { name: store.Index<Text>, look: store.Index<Text> }

// Names are unique, so that nobody records an answer for the wrong one of two namesakes. A new
// name has to have a look of its own too, but an earlier release may have saved two that share one.
pub OwnerIndexes is store.Indexes<Text, Owner> {
  fn add_keys(edit self, _id: Text, owner: Owner) {
    @name.add_unique(unicode.name_key(owner.name))
    @look.add(look_of(owner.name))
  }
}

pub data TractIndexes { name: store.Index<Text>, look: store.Index<Text>, owner: store.Index<Text> }

pub TractIndexes is store.Indexes<Text, Tract> {
  fn add_keys(edit self, _id: Text, tract: Tract) {
    @name.add_unique(unicode.name_key(tract.parcel.name))
    @look.add(look_of(tract.parcel.name))
    for owner_id, _ in tract.ownership.parts { @owner.add(owner_id) }
  }
}

pub data LeaseIndexes { tract: store.Index<Text> }

pub LeaseIndexes is store.Indexes<Text, Lease> {
  fn add_keys(edit self, _id: Text, saved: Lease) { @tract.add(saved.tract_id) }
}

pub data EntryIndexes { owner: store.Index<Text>, lease_and_owner: store.Index<(Text, Text)> }

pub EntryIndexes is store.Indexes<EntryKey, Entry> {
  fn add_keys(edit self, key: EntryKey, entry: Entry) {
    if entry.event is :renamed(renamed_id, _, _) { @owner.add(renamed_id) }
    :reported(owner_id, _) = entry.event else return
    @owner.add(owner_id)
    @lease_and_owner.add((key.0, owner_id))
  }
}

pub data InviterIndexes { officer: store.Index<Text> }

pub InviterIndexes is store.Indexes<Text, Text> {
  fn add_keys(edit self, _invitee_id: Text, officer_id: Text) { @officer.add(officer_id) }
}
