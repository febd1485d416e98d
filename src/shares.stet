// An officer's changes to who owns a tract.
import calls { Edit, Seen }
import server/backend { Tx, User }
import ../share/fraction { max_digits, Share }
import ./access
import ./owners { Card }
import ./ownership { Ownership }
import ./state { State }
import ./texts { Name }
import ./tracts { Holding }

// A name that's new to the contact book gets a card there.
export mutation add(
  user: User,
  edit db: State,
  edit tx: Tx,
  tract_id: Text,
  name: Name,
  share: Share,
) {
  owned = access.ownership_to_change(db, user, tx, tract_id)
  owner_id = owners.find_or_add(edit db, edit tx, name, Card { name })
  if owned.share_of(owner_id) is some(held) {
    fail calls.invalid("{name} already holds {held} of this tract.", field: "name")
  }

  save(edit db, tract_id, with_share(owned, owner_id, share))
}

export mutation change(
  user: User,
  edit db: State,
  edit tx: Tx,
  tract_id: Text,
  owner_id: Text,
  share: Edit<Share>,
) -> Share {
  owned = access.ownership_to_change(db, user, tx, tract_id)
  new_share = share.over(share_of(owned, owner_id))
  save(edit db, tract_id, with_share(owned, owner_id, new_share))
  new_share
}

export mutation remove(
  user: User,
  edit db: State,
  edit tx: Tx,
  tract_id: Text,
  seen: Seen<Holding>,
) {
  owned = access.ownership_to_change(db, user, tx, tract_id)
  check_unchanged(owned, seen)
  save(edit db, tract_id, owned.without(seen.value.owner_id))
}

// The heirs answer for themselves, since an answer belongs to a person and not to a share.
export mutation pass_on(
  user: User,
  edit db: State,
  edit tx: Tx,
  tract_id: Text,
  seen: Seen<Holding>,
  heirs: List<Name>,
) {
  // The share never stays with its owner, whose answer would go on counting.
  claim if succeeds {
    db.tracts.row(tract_id)?.ownership.parts.has(seen.value.owner_id) == false
  }

  // None of the tract is lost or made up.
  claim if succeeds {
    (old db).tracts.row(tract_id) is some(was)
      and db.tracts.row(tract_id) is some(now)
      and ownership.sum_of(now.ownership.parts) * was.ownership.whole.value()
        == ownership.sum_of(was.ownership.parts) * now.ownership.whole.value()
  }

  owned = access.ownership_to_change(db, user, tx, tract_id)
  check_unchanged(owned, seen)
  if heirs.is_empty() { fail calls.invalid("Name at least one heir.") }

  var heir_ids = List<Text>(), named = Set<Text>()
  for name in heirs {
    invariant owners.keeps_every_card(old db, db)

    id = owners.find_or_add(edit db, edit tx, name, Card { name })
    if id == seen.value.owner_id { fail calls.invalid("{name} can't be their own heir.") }
    if not named.add(id) { fail calls.invalid("{name} is named twice.") }
    heir_ids.push(id)
  }

  divided = owned.passed_on(seen.value.owner_id, heir_ids)
  save(edit db, tract_id, divided)

  // What's saved is the division that `passed_on` is proved to make. A claim at the top can't say
  // so, since the heirs' ids are only found in the body.
  prove db.tracts.row(tract_id) is some(now) and now.ownership == divided
}

fn share_of(owned: Ownership, owner_id: Str) -> Share {
  owned.share_of(owner_id)
    else fail calls.invalid("That owner no longer has a share of this tract.")
}

fn check_unchanged(owned: Ownership, seen: Seen<Holding>) {
  seen.check_unchanged(Holding { ..seen.value, share: share_of(owned, seen.value.owner_id) })
}

fn with_share(owned: Ownership, owner_id: Str, share: Share) -> Ownership {
  owned.with_share(owner_id, share) else {
    room = owned.without(owner_id).unlisted()
    left = if room.is_zero() { "nothing" } else { "only {room}" }
    fail calls.invalid("The shares would total more than the whole. The other owners leave {left}.")
  }
}

pub fn save(edit db: State, tract_id: Str, owned: Ownership) {
  // Equal maps may be in different orders, so the prover doesn't take their sums to be equal too.
  // `pass_on` needs that, to show that the total is kept.
  claim if succeeds and db.tracts.row(tract_id) is some(saved) {
    saved.ownership == owned
      and ownership.sum_of(saved.ownership.parts) == ownership.sum_of(owned.parts)
  }

  check_denominator(owned)
  _ = db.tracts.update(tract_id, tract => {
    if owned != tract.ownership {
      tract.ownership = owned
      tract.share_changes += 1
    } else {
      // The saved map stays, so that no screen is put out of date. This shows that it has the
      // same sum as `owned`, whatever their orders.
      proof permutation_of_equal_maps(tract.ownership.parts, owned.parts)
    }
  })
}

// This keeps every share short enough to be typed in again.
pub fn check_denominator(owned: Ownership) {
  if owned.whole.decimal().size > max_digits {
    fail calls.invalid(
      "These shares need a common denominator of over {max_digits} digits. Check them for a typing mistake."
    )
  }
}
