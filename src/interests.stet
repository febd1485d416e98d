// What one owner holds across the office's tracts, and where they stand on each open lease.
import extra/text_order
import server/backend { User }
import ../share/fraction { Fraction }
import ./access
import ./history
import ./poll { Stance }
import ./state { State }

pub data Position { key lease_id: Text, title: Text, stance: Stance }

pub data Interest {
  key tract_id: Text,
  tract_name: Text,
  share: Fraction,
  positions: List<Position>,
}

export query of_owner(user: User, db: State, id: Text) -> List<Interest> {
  var found = access.tracts_of(db, user, id).map(((tract_id, tract)) => Interest {
    tract_id,
    tract_name: tract.parcel.name,
    share: tract.ownership.share_of(id) else panic("the index lists only their tracts"),
    positions: positions(db, user, tract_id, id),
  })

  text_order.sort_by(edit found, interest => interest.tract_name)
  found
}

fn positions(db: State, user: User, tract_id: Str, owner_id: Str) -> List<Position> {
  var found = List<Position>()
  for (lease_id, saved) in access.leases(db, user, Text(tract_id)) {
    if saved.closing is not none { continue }
    stance = history.stance(db.current_reports(lease_id, saved, owner_id))
    found.push(Position { lease_id, title: saved.current.terms.title, stance })
  }

  found
}
