// The owners whom the staff have planned to get back to.
import time { Date }
import server/backend { User }
import ./access
import ./history
import ./state { Contact, State }

pub data FollowUp {
  day: Date,
  lease_id: Text,
  lease_title: Text,
  owner_id: Text,
  name: Text,
  contact: Contact,
  note: Text,
}

// The soonest comes first. One ends when anything newer is recorded for that owner and lease.
export query list(user: User, db: State) -> List<FollowUp> {
  var found = List<FollowUp>()
  for (lease_id, saved) in access.leases(db, user, none) {
    if saved.closing is not none { continue }
    for owner_id, _ in db.ownership_under(saved).parts {
      latest = history.latest(db.current_reports(lease_id, saved, owner_id)) else continue
      day = latest.follow_up else continue
      owner = access.owner(db, user, owner_id)
      found.push(FollowUp {
        day,
        lease_id,
        lease_title: saved.current.terms.title,
        owner_id,
        name: owner.name,
        contact: access.contact(user, owner),
        note: latest.note,
      })
    }
  }

  found.sorted_by(it => it.day)
}
