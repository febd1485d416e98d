// What guards an owner's card.
import time
import server/saved_state { Tx }
import ../roles { Role }
import ../state { Rename, State }

// No time zone is further ahead of UTC. This judges dates.stet, so it doesn't share its constant.
const furthest_zone_ahead = 14h

pub fn check(before: State, after: State, edit tx: Tx) {
  State { owners, .. } = after
  is_officer = tx.role >= Role.officer.rank()
  author_renames = before.rename_count(tx.user_id)

  same_owners = owners.all_changes(before.owners, (_, was, now) => was?.name == now?.name)
  kept_owners =
    tx.keeps_rule("only an officer adds, renames or removes an owner", is_officer or same_owners)
  proved require kept_owners

  is_on_card = owners.all_changes(before.owners, (_, was, now) => {
    later = now else return true
    earlier = was else return later.renames.is_empty()
    if later.name == earlier.name { return later.renames == earlier.renames }
    made = Rename {
      was: earlier.name,
      now: later.name,
      author_id: tx.user_id,
      author_renames,
      at: tx.now,
    }

    later.renames == earlier.renames + [made]
  })

  kept_renames = tx.keeps_rule("a card keeps each of its renames, and no others", is_on_card)
  proved require kept_renames

  is_appointed = owners.all_changes(before.owners, (_, was, now) => {
    later = now else return true
    earlier = was else return later.appointments.is_empty()
    if later.appointments == earlier.appointments { return true }
    made = later.appointments.last() else return false
    is_officer
      and later.appointments == earlier.appointments + [made]
      and made.author_id == tx.user_id
      and made.author_renames == author_renames
      and made.at == tx.now
      and made.day <= time.date(tx.now + furthest_zone_ahead)
  })

  kept_appointments = tx.keeps_rule(
    "only an officer changes a representative, and the card keeps each change",
    is_appointed,
  )
  proved require kept_appointments
}
