// Gathers the refereed papers for scoring. Totals aren't saved, so a corrected report is counted
// at once, and nothing can drift.
import server/backend { User }
import ../share/assessment { Assessment }
import ./access
import ./scoring { Outcome }
import ./state { State }

// Gives the newest paper first.
pub fn load(db: State, user: User) -> List<Outcome> {
  db.reports.all().reversed().keys().filter_map(id => outcome_of(db, user, id))
}

// This is none until the paper has a report.
pub fn outcome_of(db: State, user: User, paper_id: Str) -> Outcome? {
  // A report is only ever set beside the reviews of its own paper.
  claim if result is some(outcome) {
    db.reports.row(paper_id)?.assessment == outcome.report
      and every id, review in outcome.reviews { access.review(db, user, paper_id, id) == review }
  }

  report = try db.reports.get(paper_id)
  paper = try db.papers.get(paper_id)
  var reviews = Map<Text, Assessment>()
  for id in db.reviewer_ids(paper_id) {
    if access.review(db, user, paper_id, id) is some(review) { reviews[id] = review }
  }

  Outcome { paper_id, title: paper.details.title, report: report.assessment, reviews }
}
