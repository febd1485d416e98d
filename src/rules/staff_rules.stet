// What guards the staff's names and invitations.
import server/members
import server/saved_state { Tx }
import ../roles { Role }
import ../state { State }

pub fn check(before: State, after: State, edit tx: Tx) {
  State { names, inviters, former_names, .. } = after
  is_officer = tx.role >= Role.officer.rank()

  only_own_name = names.all_changes(before.names, (member_id, _, _) => member_id == tx.user_id)
  tx.guard_rule("only an officer can set someone else's name", only_own_name or is_officer)

  is_own_or_invitees = names.all_changes(before.names, (member_id, _, _) => {
    member_id == tx.user_id or not has_joined(tx.members.get(member_id))
  })

  tx.guard_rule("once someone has joined, only they change their name", is_own_or_invitees)

  var own_names = before.former_names_of(tx.user_id)
  if before.names.get(tx.user_id) is some(name) and names.get(tx.user_id) != name {
    own_names.push(name)
  }

  are_names_kept = after.former_names_of(tx.user_id) == own_names
    and former_names.all_changes(before.former_names, (id, _, _) => id == tx.user_id)
  tx.guard_rule("each former name is kept, and no others", are_names_kept)

  is_own_invitation = inviters.all_new_values(
    before.inviters,
    officer_id => officer_id,
    officer_id => is_officer and officer_id == tx.user_id,
  )
  tx.guard_rule("an invitation belongs to the officer who sent it", is_own_invitation)

  // An invitee's first change is the one in which they accept.
  is_vouched_for = match before.inviters.get(tx.user_id) {
    some(officer_id) => is_active_officer(tx.members.get(officer_id))
    none => true
  }

  tx.guard_rule("nobody joins on a former officer's invitation", is_vouched_for)
}

fn has_joined(member: members.Member?) -> Bool { member is some(found) and not found.invited }

fn is_active_officer(member: members.Member?) -> Bool {
  member is some(found) and not found.disabled and found.role >= Role.officer.rank()
}
