// An invitation's link works only for as long as whoever last sent it is a leader. Otherwise a
// leader could invite a second address of their own, and come back by it once they were removed.
import error
import server/backend { Staff, Tx }
import server/jobs { Queue }
import server/members
import ./facts
import ./state { database, InvitationLink, State }

// Call this whenever an invitee is sent a link.
pub fn record(edit db: State, tx: Tx, invitee_id: Str) {
  db.links.put(invitee_id, InvitationLink { sender_id: tx.user_id })
}

// Call this whenever someone stops being a leader.
pub fn end_links_from(staff: Staff, edit db: State, edit tx: Tx, sender_id: Str) {
  claim if succeeds { facts.lapses_links_from(old db, db, sender_id) }

  lapsed = InvitationLink { sender_id, has_lapsed: true }
  ids = db.links.all().keys().filter(id => db.links.get(id) == InvitationLink { sender_id })
  for done, id in ids {
    invariant every other: Text {
      db.links.row(other) == if ids[..done].has(other) { lapsed } else { (old db).links.row(other) }
    }

    db.links.put(id, lapsed)
    end_link(staff, edit tx, id)
  }
}

// Disabling an account ends its link for good, so "Forgot your password?" doesn't send another.
fn end_link(staff: Staff, edit tx: Tx, invitee_id: Str) {
  members.ResetMails {}.remove_for(edit tx, invitee_id)
  if tx.members.get(invitee_id)?.disabled == false {
    members.disable(edit tx, invitee_id, members.as_staff(staff), database)
    members.enable(edit tx, invitee_id, members.as_staff(staff), database)
  }
}

// This runs as any link is used. A mail that had already begun could still carry one that works.
pub fn use_link(edit db: State, member_id: Str) {
  claim fails == ((old db).links.row(member_id)?.has_lapsed == true)

  if has_lapsed(db, member_id) {
    fail error.forbidden("This link has been used or has expired.", code: "bad-link")
  }

  db.links.remove(member_id)
}

pub fn has_lapsed(db: State, invitee_id: Str) -> Bool {
  db.links.get(invitee_id)?.has_lapsed == true
}
