// Ends invitations. Someone who is invited has an account with no password, which goes too.
import server/backend { Staff, Tx }
import server/members
import ./roles
import ./state { database, State }

// This ends their link and frees their address. It fails if they've accepted.
pub fn delete(staff: Staff, edit db: State, edit tx: Tx, id: Str) {
  members.withdraw_invitation(edit tx, id, members.as_staff(staff), database)
  db.names.remove(id)
  db.disabled_since.remove(id)
  db.invited_by.remove(id)
}

// Deletes each of this sender's waiting invitations that they could no longer send.
pub fn end_unsendable(staff: Staff, edit db: State, edit tx: Tx, sender_id: Str) {
  claim identical(db.fits, old db.fits)

  for id in db.invited_by.all_with_key(it => it.sender, sender_id).keys() {
    if not roles.could_invite(tx.members, sender_id, id) { delete(staff, edit db, edit tx, id) }
  }
}
