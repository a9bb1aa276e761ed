// What group leaders see of other people's accounts, and do to them. Nobody can change their own,
// so a leader is always left.
import fields
import server/backend { After, Staff, Tx }
import server/members
import ./account { UserName }
import ./account_mail
import ./facts
import ./invitations { Invitation, NewAddress }
import ./namesakes
import ./roles
import ./roles { Role }
import ./state { database, State }

pub type Standing = active | invited | needs_link | left

pub data Account {
  key id: Text,
  name: Text,
  email: Text,
  role: Role,
  standing: Standing,
  may_change: Bool,
}

pub Account is fields.Fields

export query list(staff: Staff) -> List<Account> {
  (accounts, db) = (database.members(), database.state())
  listed = accounts.list().items.filter(member => not db.is_withdrawn(accounts, member.id))
  listed.map(member => account_of(staff, db, member))
}

// Gives the unaccepted invitations that hold this name, withdrawn or not. Earlier data may have
// several.
export query invited_as(staff: Staff, name: UserName) -> List<Account> {
  (db, accounts) = (database.state(), database.members())
  holders = namesakes.holder_ids(db, accounts, name).filter_map(id => accounts.get(id))
  holders.filter(member => member.invited).map(member => account_of(staff, db, member))
}

fn account_of(staff: Staff, db: State, member: members.Member) -> Account {
  Account {
    id: member.id,
    name: db.name_of(member.id),
    email: member.name,
    role: roles.with_rank(member.role),
    standing: standing_of(db, member),
    may_change: member.id != staff.id,
  }
}

fn standing_of(db: State, member: members.Member) -> Standing {
  if member.disabled { return :left }
  if not member.invited { return :active }
  if invitations.has_lapsed(db, member.id) { :needs_link } else { :invited }
}

export mutation set_role(staff: Staff, edit db: State, edit tx: Tx, id: Text, role: Role) {
  claim if succeeds and role is not :leader { facts.lapses_links_from(old db, db, id) }

  members.set_role(edit tx, id, role.rank(), members.as_staff(staff), database)
  if role is not :leader { invitations.end_links_from(staff, edit db, edit tx, id) }
}

// Someone who has left is signed out and can't sign in. Their papers and reviews stay.
export mutation set_has_left(staff: Staff, edit db: State, edit tx: Tx, id: Text, has_left: Bool) {
  claim if succeeds and has_left { not facts.is_member(db, id) }
  claim if succeeds and has_left { facts.lapses_links_from(old db, db, id) }

  if has_left {
    members.disable(edit tx, id, members.as_staff(staff), database)
    invitations.end_links_from(staff, edit db, edit tx, id)
  } else {
    members.enable(edit tx, id, members.as_staff(staff), database)

    // They may be a withdrawn invitee, whose name has since gone to someone else.
    namesakes.check_may_have(db, tx.members, id, db.name_of(id))
  }

  _ = db.people.update(id, person => { person.has_left = has_left })
}

// ## Invitations
// A call's address has its file's name, so these are here, and invitations.stet does the work.
// Checking the mail settings needs a port, which a transaction can't use. So the first two return
// `After`, and its `save` is the transaction.

export mutation invite(_: Staff, name: UserName, email: Text, role: Role) -> After<Invitation, ()> {
  account_mail.check_can_send()
  After(Invitation { name, email, role })
}

export mutation readdress(_: Staff, id: Text, email: Text) -> After<NewAddress, ()> {
  account_mail.check_can_send()
  After(NewAddress { id, email })
}

export mutation withdraw(staff: Staff, edit db: State, edit tx: Tx, id: Text) {
  claim if succeeds { not facts.is_member(db, id) }

  invitations.withdraw(staff, edit db, edit tx, id)
}
