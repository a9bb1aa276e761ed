// What each colleague tends to foresee.
import calls
import server/backend { User }
import ../share/answer { is_headed_off }
import ../share/assessment { is_catch }
import ../share/weaknesses { Weakness }
import ./colleagues
import ./colleagues { Colleague }
import ./facts
import ./refereed
import ./scoring
import ./scoring { Outcome, Score, caught_on, headed_off_on, names }
import ./state { State }

// One colleague's reviews of refereed papers. `scores` has every kind of weakness, and
// `kinds_caught` has those with a catch, the most often caught first.
pub data TrackRecord {
  colleague: Colleague,
  paper_count: Int,
  catches: Int,
  headed_off: Int,
  ticks: Int,
  kinds_caught: List<Weakness>,
  scores: List<Score>,
}

pub data ReviewedPaper {
  key id: Text,
  title: Text,
  caught: List<Weakness>,
  headed_off: List<Weakness>,
  missed: List<Weakness>,
}

pub data Profile { record: TrackRecord, papers: List<ReviewedPaper> }

// Gives those who have caught the most kinds first. Someone who has left is only listed if they
// reviewed a refereed paper, and comes after the rest.
export query everyone(user: User, db: State) -> List<TrackRecord> {
  claim succeeds and every record in result { adds_up(refereed.outcomes(db, user), record) }
  claim succeeds and every id: Text {
    if facts.is_member(db, id) { result.any(record => record.colleague.id == id) }
  }

  outcomes = refereed.outcomes(db, user)
  var records = colleagues.everyone(db).map(colleague => track_record(outcomes, colleague))
  records.retain(record => record.paper_count > 0 or not record.colleague.has_left)
  records.sort_by(it => (it.colleague.has_left, -it.kinds_caught.size, -it.catches))
  records
}

export query profile(user: User, db: State, id: Text) -> Profile {
  claim succeeds == (db.people.row(id) is not none)
  claim if succeeds {
    result.record.colleague.id == id and adds_up(refereed.outcomes(db, user), result.record)
  }

  if not db.people.has(id) {
    fail calls.not_found("There's nobody like that in the group.")
  }

  outcomes = refereed.outcomes(db, user)
  Profile {
    record: track_record(outcomes, colleagues.named(db, id)),
    papers: outcomes.filter_map(paper => reviewed_by(paper, id)),
  }
}

pub fn track_record(outcomes: [Outcome], colleague: Colleague) -> TrackRecord {
  claim result.colleague == colleague and adds_up(outcomes, result)

  scores = Weakness.all.map(kind => scoring.score(outcomes, colleague.id, kind))
  TrackRecord {
    colleague,
    paper_count: outcomes.count(paper => paper.reviews.has(colleague.id)),
    catches: scores.sum(score => score.catches),
    headed_off: scores.sum(score => score.headed_off),
    ticks: scores.sum(score => score.ticks),
    kinds_caught: most_caught_first(scores),
    scores,
  }
}

fn most_caught_first(scores: [Score]) -> List<Weakness> {
  claim is_permutation(
    result,
    scores.filter(score => score.catches > 0).map(score => score.weakness),
  )

  best_first = scores.sorted_by(score => (-score.catches, score.chances))
  best_first.filter(score => score.catches > 0).map(score => score.weakness)
}

fn reviewed_by(paper: Outcome, reviewer_id: Str) -> ReviewedPaper? {
  claim (result is not none) == paper.reviews.has(reviewer_id)
  claim if result is some(shown) {
    shown.id == paper.paper_id and every kind: Weakness {
      shown.caught.has(kind) == caught_on(paper, reviewer_id, kind)
        and shown.headed_off.has(kind) == headed_off_on(paper, reviewer_id, kind)
        and shown.missed.has(kind)
          == (names(paper.report, kind) and not caught_on(paper, reviewer_id, kind))
    }
  }

  review = try paper.reviews.get(reviewer_id)
  ReviewedPaper {
    id: paper.paper_id,
    title: paper.title,
    caught: Weakness.all.filter(kind => is_catch(review, paper.report, kind)),
    headed_off: Weakness.all.filter(
      kind => is_headed_off(review, paper.stance(reviewer_id, kind), paper.report, kind)
    ),
    missed: Weakness.all.filter(kind => paper.report.has(kind) and not review.has(kind)),
  }
}

// Every figure in the record is its own colleague's, and is counted over all of `outcomes`.
pub spec fn adds_up(outcomes: [Outcome], record: TrackRecord) -> Bool {
  id = record.colleague.id
  record.scores == Weakness.all.map(kind => scoring.score(outcomes, id, kind))
    and record.paper_count == outcomes.count(paper => paper.reviews.has(id))
    and record.catches == record.scores.sum(score => score.catches)
    and record.headed_off == record.scores.sum(score => score.headed_off)
    and record.ticks == record.scores.sum(score => score.ticks)
    and is_permutation(
      record.kinds_caught,
      record.scores.filter(score => score.catches > 0).map(score => score.weakness),
    )
}
