// What a draft's authors said to one reviewer's ticks.
import ./assessment { Note }
import ./weaknesses { Weakness }

// A stance is saved by its name.
pub table Stance | label: Str {
  fixed          | "Fixed"
  wont_fix       | "Won't fix"
  disagree       | "Disagree"
}

// `by_id` is the author who last gave it.
pub data Answer { stance: Stance, note: Note = "", by_id: Text }

// The answers to one review, by the kind that was ticked.
pub type Answers = Map<Weakness, Answer>
