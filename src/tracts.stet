// The tracts. Who owns them is changed in shares.stet.
import calls { Edit }
import extra/text_order
import server/backend { Tx, User }
import ../share/fraction { Fraction, Share }
import ../share/spelling { look_of }
import ./access
import ./ownership
import ./state { Parcel, State, Tract }

pub data ListedTract { key id: Text, parcel: Parcel, owner_count: Int, listed: Fraction }
pub data Holding { key owner_id: Text, name: Text, share: Share }

// The largest holding comes first.
pub data TractPage {
  id: Text,
  parcel: Parcel,
  holdings: List<Holding>,
  listed: Fraction,
  unlisted: Fraction,
}

export query list(user: User, db: State) -> List<ListedTract> {
  access.tracts(db, user).map(((id, tract)) => ListedTract {
    id,
    parcel: tract.parcel,
    owner_count: tract.ownership.parts.size,
    listed: tract.ownership.listed(),
  })
}

export query one(user: User, db: State, id: Text) -> TractPage {
  tract = access.tract(db, user, id)
  owned = tract.ownership
  TractPage {
    id,
    parcel: tract.parcel,
    holdings: holdings(db, owned),
    listed: owned.listed(),
    unlisted: owned.unlisted(),
  }
}

// The largest share comes first, and equal shares are in order of name.
pub fn holdings(db: State, owned: ownership.Ownership) -> List<Holding> {
  var found = owned.parts.map((owner_id, parts) => Holding {
    owner_id,
    name: db.owner_name(owner_id),
    share: Fraction(parts, owned.whole),
  })

  text_order.sort_by(edit found, holding => holding.name)
  found.sort_with((a, b) => a.share.is_more_than(b.share))
  found
}

export mutation add(edit db: State, edit tx: Tx, parcel: Parcel) -> Text {
  access.check_officer(tx, "add a tract")
  id = tx.new_id()
  check_name_is_free(db, id, parcel.name)
  db.tracts.insert(id, Tract { parcel, ownership: ownership.nobody() })
  id
}

export mutation update(
  user: User,
  edit db: State,
  edit tx: Tx,
  id: Text,
  change: Edit<Parcel>,
) -> Parcel {
  access.check_officer(tx, "change a tract")
  saved = access.tract(db, user, id)
  parcel = change.over(saved.parcel)
  if parcel.name != saved.parcel.name { check_name_is_free(db, id, parcel.name) }
  if parcel != saved.parcel {
    db.add_to_histories(edit tx, db.leases_on(id), :tract_changed(saved.parcel, parcel))
  }

  db.tracts.put(id, Tract { ..saved, parcel })
  parcel
}

export mutation remove(user: User, edit db: State, edit tx: Tx, id: Text) {
  access.check_officer(tx, "delete a tract")
  if access.tract(db, user, id).ownership.parts.size > 0 {
    fail calls.invalid("This tract has owners, so it can't be deleted.")
  }

  if db.leases.count_by(it => it.tract, id) > 0 {
    fail calls.invalid("This tract has a lease, so it can't be deleted.")
  }

  db.tracts.remove(id)
}

fn check_name_is_free(db: State, id: Str, name: Str) {
  if db.tracts.all_with_key(it => it.look, look_of(name)).keys().any(other_id => other_id != id) {
    fail calls.invalid("Another tract has that name.", field: "name")
  }
}
