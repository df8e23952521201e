// An invitation that hasn't been accepted belongs to whoever last sent it or changed its role, and
// only lasts while they could still send it.
import server/backend { Staff, Tx }
import server/members
import server/members { Members }
import ./roles
import ./state { database, State }

pub fn could_send(accounts: Members, sender_id: Str, invitee_id: Str) -> Bool {
  accounts.get(sender_id) is some(sender)
    and accounts.get(invitee_id) is some(invitee)
    and not sender.disabled
    and roles.may_invite(roles.with_rank(sender.role), roles.with_rank(invitee.role))
}

// Ends the link and frees the address. It refuses someone who has accepted.
pub fn withdraw(edit db: State, edit tx: Tx, staff: Staff, invitee_id: Str) {
  members.withdraw_invitation(edit tx, invitee_id, members.as_staff(staff), database)
  db.names.remove(invitee_id)
  db.inviters.remove(invitee_id)
}

// Withdraws those of someone's invitations that they could no longer send. Call it in the change
// that disables or demotes them.
pub fn end_lapsed(edit db: State, edit tx: Tx, staff: Staff, sender_id: Str) {
  claim if succeeds {
    every id: Text {
      owner = (old db).inviters.row(id)
      has_lapsed = owner == sender_id and not could_send((old tx).members, sender_id, id)
      db.inviters.row(id) == if has_lapsed { none } else { owner }
    }
  }

  // No account is removed but those that they invited.
  claim before members.withdraw_invitation(_, id, _, _) { (old db).inviters.row(id) == sender_id }

  theirs = db.inviters.all_with_key(it => it.sender, sender_id).keys()
  lapsed = theirs.filter(id => not could_send(tx.members, sender_id, id))
  for done, id in lapsed {
    invariant every other: Text {
      db.inviters.row(other)
        == if lapsed[..done].has(other) { none } else { (old db).inviters.row(other) }
    }

    withdraw(edit db, edit tx, staff, id)
  }
}
