// Sums over the ticks in a paper's reviews, and their answers. A sealed review counts for nothing.
import ../../share/answer { is_headed_off }
import ../../share/assessment { Assessment }
import ../../share/weaknesses { Weakness }
import ../../src/reviews { ShownAnswer, ShownReview }

// `answers` are those to one review.
pub fn answer_to(answers: [ShownAnswer], kind: Weakness) -> ShownAnswer? {
  answers.first_where(shown => shown.weakness == kind)
}

pub fn tick_count(reviews: [ShownReview], kind: Weakness) -> Int {
  reviews.count(review => review.assessment?.has(kind) == true)
}

pub fn most_ticked_first(reviews: [ShownReview]) -> List<Weakness> {
  Weakness.all.sorted_by(kind => -tick_count(reviews, kind))
}

pub fn heads_off(review: ShownReview, report: Assessment, kind: Weakness) -> Bool {
  stance = answer_to(review.answers, kind)?.answer.stance
  review.assessment is some(ticked) and is_headed_off(ticked, stance, report, kind)
}

// The server's `answers.unanswered_count` gives the same number to the list of things to do, which
// isn't sent any reviews. A paper's page has them, and counts here so that the number always
// matches the ticks that it marks.
pub fn unanswered_count(reviews: [ShownReview]) -> Int {
  reviews.sum(review => {
    assessment = review.assessment else return 0
    assessment.findings.count(tick => answer_to(review.answers, tick.weakness) is none)
  })
}
