// Trying another journal. Each round of a manuscript is a paper of its own, and only the later one
// saves the link, so starting or deleting it leaves the earlier one's rows alone.
import calls
import server/backend { Tx, User }
import ../share/details { Details, Journal }
import ./access
import ./facts
import ./state { Paper, State }

// Another round of the same manuscript, with the name that its journal has now.
pub data Round { id: Text, journal: Text }

pub fn linked(db: State, link: Text?) -> Round? {
  id = try link
  paper = try db.papers.get(id)
  Round { id, journal: paper.details.journal }
}

// Returns the new draft's id.
export mutation start_next(
  user: User,
  edit db: State,
  edit tx: Tx,
  id: Text,
  journal: Journal,
) -> Text {
  claim succeeds
    == (access.allows(old db, user, id, :try_again) and not facts.has_next_round(old db, id))

  // It adds one draft of the same manuscript, with the same authors and former authors.
  claim if succeeds {
    (old db).papers.row(result) is none
      and db.papers.differs_only_at(old db.papers, result)
      and db.papers.row(id) is some(was)
      and db.papers.row(result) == Paper {
        details: Details {
          title: was.details.title,
          author_ids: was.details.author_ids,
          journal,
          summary: was.details.summary,
          link: was.details.link,
        },
        former_author_ids: was.former_author_ids,
        earlier_id: id,
      }
  }

  claim identical(db, State { ..old db, papers: db.papers })
  claim facts.keeps_the_record(old db, db)

  earlier = access.paper(db, user, id, :try_again)
  if db.next_round_id(id) is not none { fail calls.invalid("This paper already has a next round.") }

  // No review has a new id, but the proof that no reviewer becomes an author can't know that.
  next_id = tx.new_id()
  if db.reviews.count_under(next_id) > 0 { panic("a new id already has reviews") }

  db.papers.insert(next_id, Paper {
    details: Details { ..earlier.details, journal, reviews_due: none },
    // This is for its page to name them. `manuscript.is_barred` finds them either way.
    former_author_ids: earlier.former_author_ids,
    earlier_id: id,
  })

  next_id
}
