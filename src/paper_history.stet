// Who did what to a paper, and when. Every member can read it.
import server/backend { Tx, User }
import ./access
import ./facts
import ./state { Event, HistoryLine, State }

// The names are the ones that those people have now. Only `:readdressed` has an invitee.
pub data ShownLine { by_name: Text, at: Moment, event: Event, invitee_name: Text = "" }

// Gives the oldest first.
export query of_paper(user: User, db: State, id: Text) -> List<ShownLine> {
  // Every line of that paper is given as it was saved, to anyone who is signed in.
  claim succeeds == (db.papers.row(id) is not none)
  claim if succeeds {
    result.map(it => (it.by_name, it.at, it.event)) == db.history.all()
      .under(id)
      .values()
      .map(it => (db.people.row(it.by_id)?.name else "", it.at, it.event))
  }

  _ = access.paper(db, user, id, :read)
  db.history.all().under(id).values().map(line => shown(db, line))
}

fn shown(db: State, line: HistoryLine) -> ShownLine {
  ShownLine {
    by_name: db.name_of(line.by_id),
    at: line.at,
    event: line.event,
    invitee_name: if line.event is :readdressed(invitee_id) { db.name_of(invitee_id) } else { "" },
  }
}

pub fn record(edit db: State, tx: Tx, paper_id: Str, event: Event) {
  db.history.insert(next_key(db, paper_id), HistoryLine { by_id: tx.user_id, at: tx.now, event })
}

// Adds a line to each paper that the invitee is or was an author of.
pub fn record_readdress(edit db: State, tx: Tx, invitee_id: Str) {
  claim facts.records_readdress(old db, db, invitee_id)

  line = HistoryLine { by_id: tx.user_id, at: tx.now, event: :readdressed(invitee_id) }
  ids = db.papers.all().keys().filter(id => db.papers.get(id)?.ever_had_author(invitee_id) == true)
  keys = ids.map(id => next_key(db, id))
  for done, key in keys {
    invariant every i in 0..done { db.history.row(keys[i]) == line }

    db.history.insert(key, line)
  }

  prove every id in ids { db.history.row(next_key(old db, id)) == line }
}

fn next_key(db: State, paper_id: Str) -> (Text, Int) {
  (paper_id, db.history.count_under(paper_id))
}
