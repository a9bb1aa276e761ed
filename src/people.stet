// What group leaders do to other people's accounts. Nobody can change their own, so a leader is
// always left.
//
// Nothing here sets a password, or the address of someone who has joined, since whoever can do that
// can sign in as them, and read what's private to them. People choose their own passwords, by a
// link that's mailed to them.
import calls
import fields
import server/backend { After, Staff, Tx }
import server/members
import server/password_reset
import ./account { UserName }
import ./account_mail
import ./facts
import ./namesakes
import ./paper_history
import ./roles
import ./roles { Role }
import ./senders
import ./state { database, InvitationLink, Person, State }

// If the role went to whoever came first, a stranger could take over a new server. If no leader
// can sign in, a new ADMIN_EMAIL adds another.
pub fn add_first_leader() {
  members.add_admin_from_env_with(
    "ADMIN_EMAIL",
    "ADMIN_PASSWORD",
    database,
    Role.leader.rank(),
    (draft, leader) => {
      draft.state.people.insert(leader.id, Person { name: "Group leader" })
    },
  )
}

pub type Standing = active | invited | needs_link | left

pub data Account {
  key id: Text,
  name: Text,
  email: Text,
  role: Role,
  standing: Standing,
  may_change: Bool,
}

pub Account is fields.Fields

export query list(staff: Staff) -> List<Account> {
  (accounts, db) = (database.members(), database.state())
  listed = accounts.list().items.filter(member => not db.is_withdrawn(accounts, member.id))
  listed.map(member => account_of(staff, db, member))
}

// Gives the unaccepted invitations that hold this name, withdrawn or not. Earlier data may have
// several.
export query invited_as(staff: Staff, name: UserName) -> List<Account> {
  (db, accounts) = (database.state(), database.members())
  holders = namesakes.holder_ids(db, accounts, name).filter_map(id => accounts.get(id))
  holders.filter(member => member.invited).map(member => account_of(staff, db, member))
}

fn account_of(staff: Staff, db: State, member: members.Member) -> Account {
  Account {
    id: member.id,
    name: db.name_of(member.id),
    email: member.name,
    role: roles.with_rank(member.role),
    standing: standing_of(db, member),
    may_change: member.id != staff.id,
  }
}

fn standing_of(db: State, member: members.Member) -> Standing {
  if member.disabled { return :left }
  if not member.invited { return :active }
  if senders.has_lapsed(db, member.id) { :needs_link } else { :invited }
}

// Adds a member, and mails them a link. Until they've used it, inviting them again sends a new one.
// Checking the mail settings needs a port, which a transaction can't use. So this returns `After`,
// and Invitation's `save` is the transaction.
export mutation invite(_: Staff, name: UserName, email: Text, role: Role) -> After<Invitation, ()> {
  account_mail.check_can_send()
  After(Invitation { name, email, role })
}

data Invitation { name: UserName, email: Text, role: Role }

Invitation is backend.Change {
  fn save(self, staff: Staff, edit db: State, edit tx: Tx) {
    claim if succeeds {
      every password_reset.invite(_, _, _, _) returned invitee {
        db.links.row(invitee.id) == InvitationLink { sender_id: tx.user_id }
      }
    }

    if tx.members.by_name(@email) is some(earlier) and db.is_withdrawn(tx.members, earlier.id) {
      members.enable(edit tx, earlier.id, members.as_staff(staff), database)
    }

    member = password_reset.invite(edit tx, @email, members.as_staff(staff), database)
    namesakes.check_may_rename_invitee(db, member.id, @name)
    namesakes.check_may_have(db, tx.members, member.id, @name)
    members.set_role(edit tx, member.id, @role.rank(), members.as_staff(staff), database)
    db.people.put(member.id, Person { name: @name, has_left: member.disabled })
    senders.record(edit db, tx, member.id)
  }
}

// Sends an invitation that hasn't been accepted to another address, even if it was withdrawn, and
// ends its old link. The account is the same, so whoever accepts has its papers, requests and role.
export mutation readdress(_: Staff, id: Text, email: Text) -> After<NewAddress, ()> {
  account_mail.check_can_send()
  After(NewAddress { id, email })
}

data NewAddress { id: Text, email: Text }

NewAddress is backend.Change {
  fn save(self, staff: Staff, edit db: State, edit tx: Tx) {
    // Its person keeps their place on every paper, and so can't review one of their own.
    claim identical(db, State { ..old db, people: db.people, history: db.history, links: db.links })
    claim before set_address(_, _, id, email) { id == @id and email == @email }
    claim password_reset.invite never called
    claim if succeeds {
      db.links.row(@id) == InvitationLink { sender_id: tx.user_id }
    }

    // Whoever accepts gets an author's rights, so each of their papers says that it was sent on.
    spec is_new_address = (old tx).members.by_name(@email)?.id != @id
    claim if succeeds and is_new_address { facts.records_readdress(old db, db, @id) }

    if tx.members.by_name(@email)?.id != @id { paper_history.record_readdress(edit db, tx, @id) }
    set_address(staff, edit tx, @id, @email)
    namesakes.check_may_have(db, tx.members, @id, db.name_of(@id))
    members.enable(edit tx, @id, members.as_staff(staff), database)
    password_reset.queue_code(edit tx, @id, database)
    senders.record(edit db, tx, @id)
    _ = db.people.update(@id, person => { person.has_left = false })
  }
}

fn set_address(staff: Staff, edit tx: Tx, id: Str, email: Str) {
  spec is_invitee = (old tx).members.get(id)?.invited == true
  claim before members.set_name(_, changed_id, _, _, _) { changed_id == id and is_invitee }

  invitee = unaccepted(tx.members, id)
  if tx.members.by_name(email) is some(owner) and owner.id != id {
    fail calls.invalid("That address is someone else's.", field: "email")
  }

  // A leader can't change an equal's address, so one who is invited to lead steps down meanwhile.
  members.set_role(edit tx, id, Role.member.rank(), members.as_staff(staff), database)
  members.set_name(edit tx, id, email, members.as_staff(staff), database)
  members.set_role(edit tx, id, invitee.role, members.as_staff(staff), database)
}

fn unaccepted(accounts: members.Members, id: Str) -> members.Member {
  member = accounts.get(id) else fail calls.not_found()
  if not member.invited {
    fail calls.invalid("They've already accepted their invitation.")
  }

  member
}

// Ends an invitation's link. The account stays, out of sight, since a paper may name it, and so
// whoever is invited again at that address is still that paper's author.
export mutation withdraw(staff: Staff, edit db: State, edit tx: Tx, id: Text) {
  claim if succeeds { not facts.is_member(db, id) }

  _ = unaccepted(tx.members, id)
  members.disable(edit tx, id, members.as_staff(staff), database)
  _ = db.people.update(id, person => { person.has_left = true })
}

export mutation set_role(staff: Staff, edit db: State, edit tx: Tx, id: Text, role: Role) {
  claim if succeeds and role is not :leader { facts.lapses_links_from(old db, db, id) }

  members.set_role(edit tx, id, role.rank(), members.as_staff(staff), database)
  if role is not :leader { senders.end_links_from(staff, edit db, edit tx, id) }
}

// Someone who has left is signed out and can't sign in. Their papers and reviews stay.
export mutation set_has_left(staff: Staff, edit db: State, edit tx: Tx, id: Text, has_left: Bool) {
  claim if succeeds and has_left { not facts.is_member(db, id) }
  claim if succeeds and has_left { facts.lapses_links_from(old db, db, id) }

  if has_left {
    members.disable(edit tx, id, members.as_staff(staff), database)
    senders.end_links_from(staff, edit db, edit tx, id)
  } else {
    members.enable(edit tx, id, members.as_staff(staff), database)

    // They may be a withdrawn invitee, whose name has since gone to someone else.
    namesakes.check_may_have(db, tx.members, id, db.name_of(id))
  }

  _ = db.people.update(id, person => { person.has_left = has_left })
}
