// Practice reviews. Each colleague has at most one of each paper.
import calls { Edit, Seen }
import server/backend { User }
import server/private_rows { Private }
import ../share/answer { Answer, Answers }
import ../share/assessment { Assessment, Checklist }
import ../share/weaknesses { Weakness }
import ./access
import ./colleagues
import ./colleagues { Colleague }
import ./facts
import ./state { Response, Review, State }

pub data ShownAnswer { key weakness: Weakness, answer: Answer, by_name: Text }

// If the user may not read it yet, `assessment` is none and `answers` is empty.
pub data ShownReview { reviewer: Colleague, assessment: Assessment?, answers: List<ShownAnswer> }

// Gives them in the order of their reviewers' names.
export query of_paper(user: User, db: State, id: Text) -> List<ShownReview> {
  // Every reviewer is listed, each beside their own review if the user may read it.
  claim if succeeds {
    every shown in result {
      shown.assessment == access.review(db, user, id, shown.reviewer.id)
        and shown.answers == with_names(db, access.answers(db, user, id, shown.reviewer.id))
    }
  }

  claim if succeeds {
    every reviewer_id: Text {
      result.any(shown => shown.reviewer.id == reviewer_id)
        == (db.reviews.row((id, reviewer_id)) is not none)
    }
  }

  _ = access.paper(db, user, id, :read)
  colleagues.by_name(db, db.reviewer_ids(id)).map(reviewer => ShownReview {
    reviewer,
    assessment: access.review(db, user, id, reviewer.id),
    answers: with_names(db, access.answers(db, user, id, reviewer.id)),
  })
}

fn with_names(db: State, answers: Answers) -> List<ShownAnswer> {
  // Each answer is given at its own kind, under its giver's name.
  claim every kind: Weakness {
    result.any(shown => shown.weakness == kind) == answers.has(kind)
  }

  claim every shown in result {
    answers.get(shown.weakness) == shown.answer
      and shown.by_name == (db.people.row(shown.answer.by_id)?.name else "")
  }

  Weakness.all.filter_map(weakness => {
    answer = try answers.get(weakness)
    some(ShownAnswer { weakness, answer, by_name: db.name_of(answer.by_id) })
  })
}

// The checklist is blank until it's saved. `refusal` says why the user can't save it, if so.
pub data OwnReview {
  checklist: Checklist,
  answers: List<ShownAnswer>,
  is_saved: Bool,
  refusal: Text?,
}

export query mine(user: User, db: State, id: Text) -> OwnReview {
  claim if succeeds {
    result.checklist == (facts.review_of(db, id, user.id) else Assessment {}).to_checklist()
      and result.answers == with_names(db, access.answers(db, user, id, user.id))
  }

  paper = access.paper(db, user, id, :read)
  OwnReview {
    checklist: own_review(db, user, id).to_checklist(),
    answers: with_names(db, access.answers(db, user, id, user.id)),
    is_saved: db.reviews.has((id, user.id)),
    refusal: access.refusal(db, user, paper, :review).map(reason => Text(reason)),
  }
}

fn own_review(db: State, user: User, id: Str) -> Assessment {
  claim before access.review(_, _, _, reviewer_id) { reviewer_id == user.id }

  access.review(db, user, id, user.id) else Assessment {}
}

export mutation save(user: User, edit db: State, id: Text, change: Edit<Checklist>) -> Checklist {
  // It's accepted from anyone who may review, unless their form is out of date.
  spec shown = own_review(old db, user, id).to_checklist()
  claim succeeds == (access.allows(old db, user, id, :review) and change.over(shown) succeeds)

  // What they ticked is saved as their review of that paper, and no other review changes.
  claim if succeeds {
    facts.review_of(db, id, user.id) == change.over(shown).to_assessment()
  }

  claim if succeeds { result == facts.review_of(db, id, user.id)?.to_checklist() }
  claim db.reviews.differs_only_at(old db.reviews, (id, user.id))

  // An answer is kept just if its tick and that tick's note are.
  claim db.answers.differs_only_at(old db.answers, (id, user.id))
  claim every kind: Weakness {
    is_kept = facts.tick_of(db, id, user.id, kind) == facts.tick_of(old db, id, user.id, kind)
    facts.answer_of(db, id, user.id, kind)
      == if is_kept { facts.answer_of(old db, id, user.id, kind) } else { none }
  }

  // Nothing about it is copied to a table that others can read.
  claim identical(db, State { ..old db, reviews: db.reviews, answers: db.answers })

  _ = access.paper(db, user, id, :review)
  saved = own_review(db, user, id)
  assessment = change.over(saved.to_checklist()).to_assessment()
  db.reviews.put((id, user.id), Private(user.id, Review { assessment }))
  if db.answers.has((id, user.id)) {
    answers = still_standing(access.answers(db, user, id, user.id), saved, assessment)
    db.answers.put((id, user.id), Private(user.id, Response { answers }))
  }

  assessment.to_checklist()
}

fn still_standing(take answers: Answers, was: Assessment, now: Assessment) -> Answers {
  claim every kind: Weakness {
    result.get(kind)
      == if was.finding(kind) == now.finding(kind) { (old answers).get(kind) } else { none }
  }

  answers.retain((kind, _) => was.finding(kind) == now.finding(kind))
  answers
}

export mutation withdraw(user: User, edit db: State, id: Text, seen: Seen<Checklist>) {
  claim if succeeds {
    db.reviews.row((id, user.id)) is none and db.answers.row((id, user.id)) is none
  }

  claim db.reviews.differs_only_at(old db.reviews, (id, user.id))
  claim db.answers.differs_only_at(old db.answers, (id, user.id))

  _ = access.paper(db, user, id, :withdraw)
  seen.check_unchanged(own_review(db, user, id).to_checklist())
  db.reviews.remove((id, user.id))
  db.answers.remove((id, user.id))
}
