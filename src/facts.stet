// What the saved rows say, for the claims to go by. This reads the rows themselves, and calls none
// of the code that the claims judge. It's never built, so it can look inside any review.
import server/private_rows
import ../share/assessment { Assessment }
import ./state { State }

pub spec fn review_of(db: State, paper_id: Str, reviewer_id: Str) -> Assessment? {
  stored = try db.reviews.row((paper_id, reviewer_id))
  stored.read(private_rows.read_as(stored.owner))?.assessment
}

pub spec fn is_refereed(db: State, paper_id: Str) -> Bool {
  db.reports.row(paper_id) is not none and db.papers.row(paper_id)?.submitted_at is not none
}
