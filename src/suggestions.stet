// The pair of reviewers that's suggested to the group leader.
import server/backend { Staff, User }
import ../share/weaknesses { Weakness }
import ./access
import ./colleagues
import ./foresight
import ./foresight { TrackRecord }
import ./history
import ./pairing
import ./state { Paper, State }

pub data SuggestedPair { first: TrackRecord, second: TrackRecord, kinds_covered: Int }

// `pairs` has the best pair and then the runners-up, and is empty if no pair has a catch. `raised`
// has every kind that referees have raised, which is the most that a pair could cover.
pub data Suggestion { pairs: List<SuggestedPair>, candidate_count: Int, raised: List<Weakness> }

const pairs_shown = 4

export query for_paper(staff: Staff, db: State, id: Text) -> Suggestion {
  user = User.of_staff(staff)
  paper = access.paper(db, user, id, :ask)
  suggest(db, user, candidates_for(db, id, paper))
}

// This is for a paper that hasn't been added yet.
export query for_authors(staff: Staff, db: State, author_ids: List<Text>) -> Suggestion {
  suggest(db, User.of_staff(staff), candidate_ids(db, author_ids))
}

fn candidates_for(db: State, paper_id: Str, paper: Paper) -> List<Text> {
  claim every id in result {
    not paper.details.author_ids.has(id)
      and not paper.former_author_ids.has(id)
      and db.people.row(id)?.has_left == false
      and db.requests.row((paper_id, id))?.is_declined != true
  }

  candidate_ids(db, paper.all_author_ids()).filter(id => not db.has_declined(paper_id, id))
}

fn candidate_ids(db: State, left_out: [Text]) -> List<Text> {
  claim every id in result {
    db.people.row(id)?.has_left == false and not left_out.has(id)
  }

  in_name_order = colleagues.everyone(db).map(colleague => colleague.id)
  in_name_order.filter(id => db.is_in_group(id) and not left_out.has(id))
}

fn suggest(db: State, user: User, ids: [Text]) -> Suggestion {
  outcomes = history.load(db, user)
  var ranked = pairing.ranked_pairs(outcomes, ids).filter(pair => pair.kinds_covered > 0)
  ranked.truncate(pairs_shown)
  Suggestion {
    pairs: ranked.map(pair => SuggestedPair {
      first: foresight.track_record(outcomes, colleagues.named(db, ids[pair.first])),
      second: foresight.track_record(outcomes, colleagues.named(db, ids[pair.second])),
      kinds_covered: pair.kinds_covered,
    }),
    candidate_count: ids.size,
    raised: Weakness.all.filter(kind => outcomes.any(paper => paper.report.has(kind))),
  }
}
