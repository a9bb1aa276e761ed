// Gathers the refereed papers for scoring. Totals aren't saved, so a corrected report is counted
// at once, and nothing can drift.
import server/backend { User }
import ../share/assessment { Assessment }
import ../share/weaknesses { Weakness }
import ./access
import ./facts
import ./scoring { Outcome }
import ./state { State }

// Gives the newest paper first.
pub fn outcomes(db: State, user: User) -> List<Outcome> {
  // Every refereed paper is scored, once, and no other paper is.
  claim every id: Text {
    result.any(outcome => outcome.paper_id == id) == facts.is_refereed(db, id)
  }

  claim every j in 0..result.size {
    every i in 0..j { result[i].paper_id != result[j].paper_id }
  }

  claim every outcome in result { is_as_saved(db, outcome) }

  db.reports.all().reversed().keys().filter_map(id => outcome_of(db, user, id))
}

// This is none until the paper has a report.
pub fn outcome_of(db: State, user: User, paper_id: Str) -> Outcome? {
  claim (result is not none) == facts.is_refereed(db, paper_id)
  claim if result is some(outcome) { outcome.paper_id == paper_id and is_as_saved(db, outcome) }
  claim before access.review(_, _, opened_id, _) {
    db.papers.row(opened_id)?.submitted_at is not none
  }

  claim before access.answers(_, _, opened_id, _) {
    db.papers.row(opened_id)?.submitted_at is not none
  }

  report = try db.reports.get(paper_id)
  paper = try db.papers.get(paper_id)

  // The rules give a draft no report. This way, the scores can't depend on a sealed review.
  if paper.is_draft() { return none }
  var reviews = Map<Text, Assessment>()
  reviewer_ids = db.reviewer_ids(paper_id)
  for done, id in reviewer_ids {
    invariant every other: Text {
      reviews.get(other)
        == if reviewer_ids[..done].has(other) { facts.review_of(db, paper_id, other) } else { none }
    }

    if access.review(db, user, paper_id, id) is some(review) { reviews[id] = review }
  }

  answers = Map.of(reviewer_ids, id => (copy id, access.answers(db, user, paper_id, id)))
  Outcome { paper_id, title: paper.details.title, report: report.assessment, reviews, answers }
}

// The outcome has its own paper's title and report, and all of that paper's reviews and no others,
// each with its own answers.
spec fn is_as_saved(db: State, outcome: Outcome) -> Bool {
  db.reports.row(outcome.paper_id)?.assessment == outcome.report
    and db.papers.row(outcome.paper_id)?.details.title == outcome.title
    and every id: Text {
      outcome.reviews.get(id) == facts.review_of(db, outcome.paper_id, id)
    }
    and every id, _ in outcome.reviews {
      every kind: Weakness {
        outcome.answers.get(id)?.get(kind) == facts.answer_of(db, outcome.paper_id, id, kind)
      }
    }
}
