// An invitation that hasn't been accepted belongs to whoever last sent it or changed its role, and
// only lasts while they could still send it.
import server/backend { Staff, Tx }
import server/members
import server/members { Members }
import ./roles
import ./state { database, State }

pub fn could_send(accounts: Members, sender_id: Str, invitee_id: Str) -> Bool {
  accounts.get(sender_id) is some(sender)
    and accounts.get(invitee_id) is some(invitee)
    and not sender.disabled
    and roles.may_invite(roles.with_rank(sender.role), roles.with_rank(invitee.role))
}

// Ends the link and frees the address. It refuses someone who has accepted.
pub fn withdraw(edit db: State, edit tx: Tx, staff: Staff, invitee_id: Str) {
  members.withdraw_invitation(edit tx, invitee_id, members.as_staff(staff), database)
  db.names.remove(invitee_id)
  db.inviters.remove(invitee_id)
}

// Withdraws those of someone's invitations that they could no longer send. Call it in the change
// that disables or demotes them.
pub fn end_lapsed(edit db: State, edit tx: Tx, staff: Staff, sender_id: Str) {
  // Nobody else's invitation is touched.
  claim before members.withdraw_invitation(_, id, _, _) { (old db).inviters.row(id) == sender_id }

  for id in db.inviters.all_with_key(it => it.sender, sender_id).keys() {
    if not could_send(tx.members, sender_id, id) { withdraw(edit db, edit tx, staff, id) }
  }
}
