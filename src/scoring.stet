// How practice reviews are scored against referees' reports. The claims look at the findings
// themselves, so they would notice a mistake in the helpers that the code uses.
import ../share/answer { Answers, Stance, is_headed_off }
import ../share/assessment { Assessment, is_catch }
import ../share/weaknesses { Weakness }

// A refereed paper. Its reviews and their answers are by reviewer id.
pub data Outcome {
  paper_id: Text,
  title: Text,
  report: Assessment,
  reviews: Map<Text, Assessment>,
  answers: Map<Text, Answers> = Map(),
}

pub fn Outcome.stance(self, reviewer_id: Str, weakness: Weakness) -> Stance? {
  @answers.get(reviewer_id)?.get(weakness)?.stance
}

// How one colleague has done on one kind of weakness. `chances` counts the papers that they
// reviewed on which the referees raised it.
pub data Score { weakness: Weakness, catches: Int, headed_off: Int, chances: Int, ticks: Int }

// What the group as a whole made of one kind of weakness on one paper.
pub type Verdict = not_raised | foreseen | missed | unreviewed

pub spec fn names(assessment: Assessment, kind: Weakness) -> Bool {
  assessment.findings.any(finding => finding.weakness == kind)
}

pub spec fn caught_on(paper: Outcome, reviewer_id: Str, kind: Weakness) -> Bool {
  paper.reviews.get(reviewer_id) is some(review)
    and names(review, kind)
    and names(paper.report, kind)
}

// They ticked it, and the authors answered that tick so.
pub spec fn answered_on(paper: Outcome, reviewer_id: Str, kind: Weakness, stance: Stance) -> Bool {
  paper.reviews.get(reviewer_id) is some(review)
    and names(review, kind)
    and paper.answers.get(reviewer_id)?.get(kind)?.stance == stance
}

pub spec fn headed_off_on(paper: Outcome, reviewer_id: Str, kind: Weakness) -> Bool {
  answered_on(paper, reviewer_id, kind, :fixed) and not names(paper.report, kind)
}

pub fn score(outcomes: [Outcome], reviewer_id: Str, weakness: Weakness) -> Score {
  // A catch is the same weakness on the same paper.
  claim result.catches == outcomes.count(paper => caught_on(paper, reviewer_id, weakness))

  claim result.headed_off == outcomes.count(paper => headed_off_on(paper, reviewer_id, weakness))

  // The figures that are shown beside it only count the papers that they reviewed.
  claim result.chances
    == outcomes.count(paper => paper.reviews.has(reviewer_id) and names(paper.report, weakness))
  claim result.ticks
    == outcomes.count(paper => paper.reviews.get(reviewer_id) is some(own) and names(own, weakness))

  // Nobody is credited with more than the referees raised, or than they ticked themselves.
  claim result.catches <= result.chances and result.catches <= result.ticks

  // No tick is credited twice.
  claim result.catches + result.headed_off <= result.ticks
  claim result.weakness == weakness

  var total = Score { weakness, catches: 0, headed_off: 0, chances: 0, ticks: 0 }
  for paper in outcomes {
    review = paper.reviews.get(reviewer_id) else continue
    if is_catch(review, paper.report, weakness) { total.catches += 1 }
    if is_headed_off(review, paper.stance(reviewer_id, weakness), paper.report, weakness) {
      total.headed_off += 1
    }

    if paper.report.has(weakness) { total.chances += 1 }
    if review.has(weakness) { total.ticks += 1 }
  }

  total
}

pub fn Outcome.verdict(self, weakness: Weakness) -> Verdict {
  claim (result is :foreseen) == (any id, _ in @reviews { caught_on(self, id, weakness) })
  claim (result is :missed)
    == (names(@report, weakness)
      and @reviews.size > 0
      and every _, review in @reviews { not names(review, weakness) })
  claim (result is :unreviewed) == (names(@report, weakness) and @reviews.size == 0)

  if not @report.has(weakness) { return :not_raised }
  if @reviews.is_empty() { return :unreviewed }
  if @reviews.any((_, review) => review.has(weakness)) { :foreseen } else { :missed }
}

// The referees raised it after the authors had turned down a tick of it, and fixed none.
pub fn Outcome.is_unfixed(self, weakness: Weakness) -> Bool {
  claim result
    == (names(@report, weakness)
      and (any id, _ in @reviews {
        answered_on(self, id, weakness, :wont_fix) or answered_on(self, id, weakness, :disagree)
      })
      and every id, _ in @reviews { not answered_on(self, id, weakness, :fixed) })

  // The reviewers did warn of it, so it never counts against them.
  claim if result { @verdict(weakness) is :foreseen }

  @report.has(weakness)
    and @reviews.any((id, review) => review.has(weakness) and @stance(id, weakness) is not none)
    and not @reviews.any((id, review) => review.has(weakness) and @stance(id, weakness) == :fixed)
}
