// What guards a tract and its shares.
import server/saved_state { Tx }
import ../roles { Role }
import ../state { State }

pub fn check(before: State, after: State, edit tx: Tx) {
  State { tracts, .. } = after
  is_officer = tx.role >= Role.officer.rank()

  same_tracts = tracts.all_changes(before.tracts, (_, _, _) => false)
  kept_tracts =
    tx.keeps_rule("only an officer changes a tract or its shares", is_officer or same_tracts)
  proved require kept_tracts

  is_counted = tracts.all_changes(before.tracts, (_, was, now) => {
    (some(earlier), some(later)) = (was, now) else return true
    later.share_changes > earlier.share_changes
      or (later.share_changes == earlier.share_changes and later.ownership == earlier.ownership)
  })

  kept_count = tx.keeps_rule("each change of a tract's shares is counted", is_counted)
  proved require kept_count
}
