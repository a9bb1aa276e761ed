// The group's members, as they're shown to each other.
import extra/text_order
import server/backend { Request, User }
import ./state { database, State }

pub data Colleague { key id: Text, name: Text, has_left: Bool }

pub fn named(db: State, id: Str) -> Colleague {
  Colleague { id, name: db.name_of(id), has_left: not db.is_in_group(id) }
}

pub fn by_name(db: State, ids: [Text]) -> List<Colleague> {
  claim is_permutation(result, ids.map(id => named(db, id)))

  var found = ids.map(id => named(db, id))
  text_order.sort_by(edit found, colleague => colleague.name)
  found
}

// This includes those who have left.
pub fn everyone(db: State) -> List<Colleague> {
  claim every id: Text {
    result.any(it => it.id == id) == (db.people.row(id) is not none)
  }

  claim every j in 0..result.size {
    every i in 0..j { result[i].id != result[j].id }
  }

  by_name(db, db.people.all().keys())
}

export query current(_user: User, db: State) -> List<Colleague> {
  everyone(db).filter(colleague => not colleague.has_left)
}

// Only the accounts say who has joined, and a query that reads them can't take `db`.
export query possible_authors(_user: User, request: Request) -> List<Colleague> {
  accounts = database.members()
  database.read(request, db => everyone(db).filter(it => not db.is_withdrawn(accounts, it.id)))
}
