// An invitation, from when it's sent until it's accepted, withdrawn or lapses. Its person has an
// account and a row from the start, so a paper can name them before they've joined.
//
// Nothing here sets a password, or the address of someone who has joined, since whoever can do that
// can sign in as them, and read what's private to them. People choose their own passwords, by a
// link that's mailed to them.
import calls
import error
import unicode
import server/backend { Staff, Tx }
import server/jobs { Queue }
import server/members
import server/password_reset
import ./facts
import ./namesakes
import ./paper_history
import ./roles { Role }
import ./state { database, InvitationLink, Person, State, UserName }

// ## Sending it

// Adds a member, and mails them a link. Until they've used it, inviting them again sends a new one.
pub data Invitation { name: UserName, email: Text, role: Role }

pub Invitation is backend.Change {
  fn save(self, staff: Staff, edit db: State, edit tx: Tx) {
    claim if succeeds {
      every password_reset.invite(_, _, _, _) returned invitee {
        db.links.row(invitee.id) == InvitationLink { sender_id: tx.user_id }
      }
    }

    if tx.members.by_name(@email) is some(earlier) and db.is_withdrawn(tx.members, earlier.id) {
      members.enable(edit tx, earlier.id, members.as_staff(staff), database)
    }

    member = password_reset.invite(edit tx, @email, members.as_staff(staff), database)
    check_may_rename(db, member.id, @name)
    namesakes.check_may_have(db, tx.members, member.id, @name)
    members.set_role(edit tx, member.id, @role.rank(), members.as_staff(staff), database)
    db.people.put(member.id, Person { name: @name, has_left: member.disabled })
    record_sender(edit db, tx, member.id)
  }
}

// Inviting someone at an invitee's address renames that account, which mustn't hand on its papers.
fn check_may_rename(db: State, id: Str, name: Str) {
  was = db.people.get(id)?.name else return
  if unicode.name_key(was) == unicode.name_key(name) or not namesakes.is_on_a_paper(db, id) {
    return
  }

  fail calls.invalid(
    "That address has {was}'s invitation, and a paper names {was}. To free it, invite {was} at another address, and take the offer to send this invitation there.",
    field: "email",
  )
}

// Call this whenever an invitee is sent a link.
fn record_sender(edit db: State, tx: Tx, invitee_id: Str) {
  db.links.put(invitee_id, InvitationLink { sender_id: tx.user_id })
}

// ## Sending it elsewhere

// Sends an invitation that hasn't been accepted to another address, even if it was withdrawn, and
// ends its old link. The account is the same, so whoever accepts has its papers, requests and role.
pub data NewAddress { id: Text, email: Text }

pub NewAddress is backend.Change {
  fn save(self, staff: Staff, edit db: State, edit tx: Tx) {
    // Its person keeps their place on every paper, and so can't review one of their own.
    claim identical(db, State { ..old db, people: db.people, history: db.history, links: db.links })
    claim before set_address(_, _, id, email) { id == @id and email == @email }
    claim password_reset.invite never called
    claim if succeeds {
      db.links.row(@id) == InvitationLink { sender_id: tx.user_id }
    }

    // Whoever accepts gets an author's rights, so each of their papers says that it was sent on.
    spec is_new_address = (old tx).members.by_name(@email)?.id != @id
    claim if succeeds and is_new_address { facts.records_readdress(old db, db, @id) }

    if tx.members.by_name(@email)?.id != @id { paper_history.record_readdress(edit db, tx, @id) }
    set_address(staff, edit tx, @id, @email)
    namesakes.check_may_have(db, tx.members, @id, db.name_of(@id))
    members.enable(edit tx, @id, members.as_staff(staff), database)
    password_reset.queue_code(edit tx, @id, database)
    record_sender(edit db, tx, @id)
    _ = db.people.update(@id, person => { person.has_left = false })
  }
}

fn set_address(staff: Staff, edit tx: Tx, id: Str, email: Str) {
  spec is_invitee = (old tx).members.get(id)?.invited == true
  claim before members.set_name(_, changed_id, _, _, _) { changed_id == id and is_invitee }

  invitee = unaccepted(tx.members, id)
  if tx.members.by_name(email) is some(owner) and owner.id != id {
    fail calls.invalid("That address is someone else's.", field: "email")
  }

  // A leader can't change an equal's address, so one who is invited to lead steps down meanwhile.
  members.set_role(edit tx, id, Role.member.rank(), members.as_staff(staff), database)
  members.set_name(edit tx, id, email, members.as_staff(staff), database)
  members.set_role(edit tx, id, invitee.role, members.as_staff(staff), database)
}

fn unaccepted(accounts: members.Members, id: Str) -> members.Member {
  member = accounts.get(id) else fail calls.not_found()
  if not member.invited {
    fail calls.invalid("They've already accepted their invitation.")
  }

  member
}

// ## Accepting it

// This runs as any link is used. A mail that had already begun could still carry one that works.
pub fn use_link(edit db: State, member_id: Str) {
  claim fails == ((old db).links.row(member_id)?.has_lapsed == true)

  if has_lapsed(db, member_id) {
    fail error.forbidden("This link has been used or has expired.", code: "bad-link")
  }

  db.links.remove(member_id)
}

// ## Withdrawing it

// Ends an invitation's link. The account stays, out of sight, since a paper may name it, and so
// whoever is invited again at that address is still that paper's author.
pub fn withdraw(staff: Staff, edit db: State, edit tx: Tx, id: Str) {
  _ = unaccepted(tx.members, id)
  members.disable(edit tx, id, members.as_staff(staff), database)
  _ = db.people.update(id, person => { person.has_left = true })
}

// ## When it lapses
// A link works only for as long as whoever last sent it is a leader. Otherwise a leader could
// invite a second address of their own, and come back by it once they were removed.

// Call this whenever someone stops being a leader.
pub fn end_links_from(staff: Staff, edit db: State, edit tx: Tx, sender_id: Str) {
  claim if succeeds { facts.lapses_links_from(old db, db, sender_id) }

  lapsed = InvitationLink { sender_id, has_lapsed: true }
  ids = db.links.all().keys().filter(id => db.links.get(id) == InvitationLink { sender_id })
  for done, id in ids {
    invariant every other: Text {
      db.links.row(other) == if ids[..done].has(other) { lapsed } else { (old db).links.row(other) }
    }

    db.links.put(id, lapsed)
    end_link(staff, edit tx, id)
  }
}

// Disabling an account ends its link for good, so "Forgot your password?" doesn't send another.
fn end_link(staff: Staff, edit tx: Tx, invitee_id: Str) {
  members.ResetMails {}.remove_for(edit tx, invitee_id)
  if tx.members.get(invitee_id)?.disabled == false {
    members.disable(edit tx, invitee_id, members.as_staff(staff), database)
    members.enable(edit tx, invitee_id, members.as_staff(staff), database)
  }
}

pub fn has_lapsed(db: State, invitee_id: Str) -> Bool {
  db.links.get(invitee_id)?.has_lapsed == true
}
