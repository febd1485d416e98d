// What one owner holds across the office's tracts, where they stand on each open lease, and which
// consents they could withdraw.
import time { Date }
import extra/text_order
import server/backend { User }
import ../share/fraction { Fraction }
import ./access
import ./history
import ./outreach { Question }
import ./poll { Stance }
import ./state { State }

pub data Position { key lease_id: Text, title: Text, stance: Stance }

pub data Interest {
  key tract_id: Text,
  tract_name: Text,
  share: Fraction,
  positions: List<Position>,
}

pub data StandingConsent {
  key lease_id: Text,
  title: Text,
  tract_name: Text,
  given_on: Date,
  is_dropped: Bool,
  has_share: Bool,
  question: Question,
}

export query of_owner(user: User, db: State, id: Text) -> List<Interest> {
  var found = access.tracts_of(db, user, id).map(((tract_id, tract)) => Interest {
    tract_id,
    tract_name: tract.parcel.name,
    share: tract.ownership.share_of(id) else panic("the index lists only their tracts"),
    positions: positions(db, user, tract_id, id),
  })

  text_order.sort_by(edit found, interest => interest.tract_name)
  found
}

fn positions(db: State, user: User, tract_id: Str, owner_id: Str) -> List<Position> {
  var found = List<Position>()
  for (lease_id, saved) in access.leases(db, user, Text(tract_id)) {
    if saved.closing is not none { continue }
    stance = history.stance(db.current_reports(lease_id, saved, owner_id))
    found.push(Position { lease_id, title: saved.current.terms.title, stance })
  }

  found
}

// This goes by their reports and not by their shares, since a consent outlasts a share. The newest
// lease comes first.
export query consents_of(user: User, db: State, id: Text) -> List<StandingConsent> {
  var found = List<StandingConsent>()
  for lease_id in db.leases_about(id).reversed() {
    saved = access.lease(db, user, lease_id)
    if not db.may_withdraw(lease_id, saved.version(), id) { continue }
    reports = db.current_reports(lease_id, saved, id)
    tract = access.tract(db, user, saved.tract_id)
    found.push(StandingConsent {
      lease_id,
      title: saved.current.terms.title,
      tract_name: tract.parcel.name,
      given_on: history.standing_answer(reports)?.day else panic("their consent stands"),
      is_dropped: saved.closing is not none,
      has_share: tract.ownership.parts.has(id),
      question: Question(lease_id, saved.version(), id, reports),
    })
  }

  found
}
