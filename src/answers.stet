// The authors' answers to the ticks on their draft.
import calls { Seen }
import server/backend { User }
import server/private_rows { Private }
import ../share/answer { Answer, Stance }
import ../share/assessment { Finding, Note }
import ../share/weaknesses { Weakness }
import ./access
import ./facts
import ./state { Response, State }

// What an author goes by when they answer. The rest of the review can change without stopping them.
pub data Tick { paper_id: Text, reviewer_id: Text, finding: Finding, answer: Answer? }

export mutation give(user: User, edit db: State, seen: Seen<Tick>, stance: Stance, note: Note) {
  claim succeeds == may_set(old db, user, seen)
  claim if succeeds {
    sets_only(old db, db, seen.value, Answer { stance, note, by_id: user.id })
  }

  set(edit db, user, seen, Answer { stance, note, by_id: user.id })
}

export mutation clear(user: User, edit db: State, seen: Seen<Tick>) {
  claim succeeds == may_set(old db, user, seen)
  claim if succeeds { sets_only(old db, db, seen.value, none) }

  set(edit db, user, seen, none)
}

fn set(edit db: State, user: User, seen: Seen<Tick>, answer: Answer?) {
  (id, reviewer_id, kind) =
    (seen.value.paper_id, seen.value.reviewer_id, seen.value.finding.weakness)
  _ = access.paper(db, user, id, :answer)
  finding = access.review(db, user, id, reviewer_id)?.finding(kind)
    else fail calls.invalid("That tick is no longer in the review.")
  var answers = access.answers(db, user, id, reviewer_id)
  seen.check_unchanged(
    Tick { paper_id: id, reviewer_id, finding, answer: answers.get(kind) },
    message: "This tick or its answer has changed. Check it, and try again.",
  )

  if answer is some(given) { answers[kind] = given } else { _ = answers.swap_remove(kind) }
  db.answers.put((id, reviewer_id), Private(reviewer_id, Response { answers }))
}

// This is for the list of things to do, and site/src/ticks.stet says why a paper's page counts for
// itself. It's 0 for anyone who may not answer, so that it tells them nothing.
pub fn unanswered_count(db: State, user: User, id: Str) -> Int {
  claim result
    == if access.allows(db, user, id, :answer) {
      db.reviewer_ids(id).sum(reviewer_id => facts.unanswered_in(db, id, reviewer_id))
    } else {
      0
    }

  paper = db.papers.get(id) else return 0
  if access.refusal(db, user, paper, :answer) is not none { return 0 }
  db.reviewer_ids(id).sum(reviewer_id => unanswered_in(db, user, id, reviewer_id))
}

fn unanswered_in(db: State, user: User, id: Str, reviewer_id: Str) -> Int {
  proved require access.allows(db, user, id, :answer)
  claim result == facts.unanswered_in(db, id, reviewer_id)

  review = access.review(db, user, id, reviewer_id)
  answers = access.answers(db, user, id, reviewer_id)
  Weakness.all.count(kind => review?.finding(kind) is not none and not answers.has(kind))
}

// They're an author of the draft, and the tick, its note and its answer are as they saw them.
spec fn may_set(db: State, user: User, seen: Seen<Tick>) -> Bool {
  Tick { paper_id, reviewer_id, finding, answer } = seen.value
  access.allows(db, user, paper_id, :answer)
    and facts.tick_of(db, paper_id, reviewer_id, finding.weakness) == finding
    and facts.answer_of(db, paper_id, reviewer_id, finding.weakness) == answer
}

// That tick has this answer. No other answer changes, and nor does any other table.
spec fn sets_only(before: State, after: State, tick: Tick, answer: Answer?) -> Bool {
  Tick { paper_id, reviewer_id, finding, .. } = tick
  identical(after, State { ..before, answers: after.answers })
    and after.answers.differs_only_at(before.answers, (paper_id, reviewer_id))
    and every kind: Weakness {
      facts.answer_of(after, paper_id, reviewer_id, kind)
        == if kind == finding.weakness {
          answer
        } else {
          facts.answer_of(before, paper_id, reviewer_id, kind)
        }
    }
}
