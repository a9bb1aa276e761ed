// Signing in, and a user's own account.
import calls { Edit }
import server/backend { Password, Session, Tx, User }
import ./namesakes
import ./roles
import ./state { database, State }

pub type UserName = state.UserName

pub data Me { id: Text, name: UserName, is_leader: Bool }

export query me(user: User, db: State) -> Me {
  person = db.people.get(user.id) else panic("every account has a person")
  Me { id: user.id, name: person.name, is_leader: roles.is_leader(user.role) }
}

export mutation rename(user: User, edit db: State, edit tx: Tx, name: Edit<UserName>) -> UserName {
  var person = db.people.get(user.id) else panic("every account has a person")
  person.name = name.over(person.name)
  namesakes.check_may_have(db, tx.members, user.id, person.name)
  db.people.put(user.id, person)
  person.name
}

export mutation sign_in(edit session: Session, email: Text, password: Password) by anyone {
  safe to repeat

  backend.sign_in(edit session, email, password, database)
}

export mutation change_password(
  edit session: Session,
  user: User,
  old_password: Password,
  new_password: Password,
) {
  backend.change_password(edit session, user, old_password, new_password, database, (_, _) => {})
}
