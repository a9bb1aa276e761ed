// The group's papers.
import calls { Edit }
import fields
import server/backend { Tx, User }
import ../share/details { Details }
import ./access
import ./access { Action }
import ./colleagues
import ./colleagues { Colleague }
import ./state { Paper, State }

pub data ListedPaper { key id: Text, title: Text, authors: Text, journal: Text }

pub ListedPaper is fields.Fields

pub data ShownPaper { id: Text, details: Details, authors: List<Colleague>, allowed: List<Action> }

// Gives the newest first.
export query list(_user: User, db: State) -> List<ListedPaper> {
  db.papers.all().reversed().map(row => listed(db, row.key(), row.value()))
}

fn listed(db: State, id: Str, paper: Paper) -> ListedPaper {
  ListedPaper {
    id,
    title: paper.details.title,
    authors: paper.details.author_ids.map(author_id => db.name_of(author_id)).join(", "),
    journal: paper.details.journal,
  }
}

// A form's screen passes the action that it's for, and so is refused with the reason.
export query one(user: User, db: State, id: Text, action: Action = :read) -> ShownPaper {
  paper = access.paper(db, user, id, action)
  ShownPaper {
    id,
    details: paper.details,
    authors: paper.details.author_ids.map(author_id => colleagues.named(db, author_id)),
    allowed: access.allowed(user, paper),
  }
}

export mutation add(user: User, edit db: State, edit tx: Tx, details: Details) -> Text {
  paper = Paper { details }
  access.check_may_add(user, paper)
  check_new_authors(db, details.author_ids, [])
  id = tx.new_id()
  db.papers.insert(id, paper)
  id
}

export mutation update(user: User, edit db: State, id: Text, change: Edit<Details>) -> Details {
  saved = access.paper(db, user, id, :update)
  details = change.over(saved.details)
  check_new_authors(db, details.author_ids, saved.details.author_ids)
  db.papers.put(id, saved.with_details(details))
  details
}

// Someone who has left can stay on a paper, but can't be put on one.
fn check_new_authors(db: State, author_ids: [Text], earlier_ids: [Text]) {
  if author_ids.any(id => not earlier_ids.has(id) and not db.is_in_group(id)) {
    fail calls.invalid("One of those authors is no longer in the group.")
  }
}
