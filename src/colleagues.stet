// The group's members, as they're shown to each other.
import extra/text_order
import server/backend { User }
import ./state { State }

pub data Colleague { key id: Text, name: Text, has_left: Bool }

pub fn named(db: State, id: Str) -> Colleague {
  Colleague { id, name: db.name_of(id), has_left: not db.is_in_group(id) }
}

// Gives them in the order of their names, with those who have left.
pub fn everyone(db: State) -> List<Colleague> {
  var found = db.people.all().keys().map(id => named(db, id))
  text_order.sort_by(edit found, colleague => colleague.name)
  found
}

export query current(_user: User, db: State) -> List<Colleague> {
  everyone(db).filter(colleague => not colleague.has_left)
}
