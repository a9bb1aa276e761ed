// Trying another journal. Each round of a manuscript is a paper of its own, and only the later one
// saves the link, so starting or deleting it leaves the earlier one's rows alone.
import calls
import server/backend { Tx, User }
import ../share/details { Details, Journal }
import ./access
import ./state { Paper, State }

// Another round of the same manuscript, with the name that its journal has now.
pub data Round { id: Text, journal: Text }

pub fn linked(db: State, link: Text?) -> Round? {
  id = try link
  paper = try db.papers.get(id)
  Round { id, journal: paper.details.journal }
}

// Returns the new draft's id.
export mutation start_next(
  user: User,
  edit db: State,
  edit tx: Tx,
  id: Text,
  journal: Journal,
) -> Text {
  earlier = access.paper(db, user, id, :try_again)
  if db.next_round_id(id) is not none { fail calls.invalid("This paper already has a next round.") }

  next_id = tx.new_id()
  db.papers.insert(next_id, Paper {
    details: Details { ..earlier.details, journal, reviews_due: none },
    // It's the same manuscript, so they still may not review it.
    former_author_ids: earlier.former_author_ids,
    earlier_id: id,
  })

  next_id
}
