// Who did what to a paper, and when. Every member can read it.
import server/backend { Tx, User }
import ./access
import ./state { Event, HistoryLine, State }

// The names are the ones that those people have now. Only `:readdressed` has an invitee.
pub data ShownLine { by_name: Text, at: Moment, event: Event, invitee_name: Text = "" }

// Gives the oldest first.
export query of_paper(user: User, db: State, id: Text) -> List<ShownLine> {
  _ = access.paper(db, user, id, :read)
  db.history.all().under(id).values().map(line => shown(db, line))
}

fn shown(db: State, line: HistoryLine) -> ShownLine {
  ShownLine {
    by_name: db.name_of(line.by_id),
    at: line.at,
    event: line.event,
    invitee_name: if line.event is :readdressed(invitee_id) { db.name_of(invitee_id) } else { "" },
  }
}

pub fn record(edit db: State, tx: Tx, paper_id: Str, event: Event) {
  line = HistoryLine { by_id: tx.user_id, at: tx.now, event }
  db.history.insert((paper_id, db.history.count_under(paper_id)), line)
}
