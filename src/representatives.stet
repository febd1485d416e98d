// An officer's changes to who signs for an owner.
import calls { Seen }
import time { Date }
import server/backend { Tx, User }
import ./access
import ./dates
import ./signing { Representative }
import ./stamp { Stamp }
import ./state { State }

// `change_count` shows whether a colleague has changed the representative since a card was drawn.
pub data Representation { owner_id: Text, change_count: Int }

// They take the place of any representative that the owner has.
export mutation appoint(
  user: User,
  edit db: State,
  edit tx: Tx,
  seen: Seen<Representation>,
  representative: Representative,
  day: Date,
) {
  change(user, edit db, tx, seen, representative, day)
}

export mutation end(
  user: User,
  edit db: State,
  edit tx: Tx,
  seen: Seen<Representation>,
  day: Date,
) {
  change(user, edit db, tx, seen, none, day)
}

fn change(
  user: User,
  edit db: State,
  tx: Tx,
  seen: Seen<Representation>,
  representative: Representative?,
  day: Date,
) {
  access.check_officer(tx, "change an owner's representative")
  owner_id = seen.value.owner_id
  var owner = access.owner(db, user, owner_id)
  seen.check_unchanged(
    Representation { owner_id, change_count: owner.appointments.size },
    message: "A colleague has just changed this owner's representative. Look at that first.",
  )
  if representative is none and owner.appointments.last()?.representative is none {
    fail calls.invalid("This owner has no representative.")
  }

  dates.check_has_come(day, tx.now, "day")
  owner.appointments.push(Stamp(db, tx).appointment(representative, day))
  db.owners.put(owner_id, owner)
}
