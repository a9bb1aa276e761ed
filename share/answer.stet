// What a draft's authors said to one reviewer's ticks.
import ./assessment { Assessment, Note }
import ./weaknesses { Weakness }

// A stance is saved by its name.
pub table Stance | label: Str {
  fixed          | "Fixed"
  wont_fix       | "Won't fix"
  disagree       | "Disagree"
}

// `by_id` is the author who last gave it.
pub data Answer { stance: Stance, note: Note = "", by_id: Text }

// The answers to one review, by the kind that was ticked.
pub type Answers = Map<Weakness, Answer>

// `stance` is the answer to the review's tick of this kind. The report has to be of the same paper.
pub fn is_headed_off(
  review: Assessment,
  stance: Stance?,
  report: Assessment,
  weakness: Weakness,
) -> Bool {
  stance is some(:fixed) and review.has(weakness) and not report.has(weakness)
}
