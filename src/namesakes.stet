// No two people share a name. Authors are picked by name, so a second Bo would look like the author
// of the first one's papers, and still be free to review them.
import calls
import unicode
import server/members { Members }
import ./state { State }

// Refuses unless the person with this id may go by `name`. Call it before their row is changed.
pub fn check_may_have(db: State, accounts: Members, id: Str, name: Str) {
  ids = holder_ids(db, accounts, name)

  // A name that's already shared stays so.
  if ids.is_empty() or ids.has(id) { return }
  fail calls.invalid("Someone else has that name.", field: "name").with_code("name_taken")
}

// Gives those who have this name, whatever its capitals and the spaces at its ends.
pub fn holder_ids(db: State, accounts: Members, name: Str) -> List<Text> {
  wanted = unicode.name_key(name)
  db.people.all()
    .keys()
    .filter(id => unicode.name_key(db.name_of(id)) == wanted and keeps_name(db, accounts, id))
}

// Only a withdrawn invitee gives up their name, and only while no paper names them.
fn keeps_name(db: State, accounts: Members, id: Str) -> Bool {
  not db.is_withdrawn(accounts, id) or is_on_a_paper(db, id)
}

pub fn is_on_a_paper(db: State, id: Str) -> Bool {
  db.papers.all().values().any(paper => paper.ever_had_author(id))
}
