// The group's papers.
import server/backend { Tx, User }
import ../share/details { Details, Title }
import ./state { Paper, State }

pub data ListedPaper { key id: Text, title: Text }

// Gives the newest first.
export query list(_user: User, db: State) -> List<ListedPaper> {
  db.papers.all()
    .reversed()
    .map(row => ListedPaper { id: row.key(), title: row.value().details.title })
}

export mutation add(user: User, edit db: State, edit tx: Tx, title: Title) {
  db.papers.insert(tx.new_id(), Paper { details: Details { title, author_ids: [user.id] } })
}
