// Proves that what's in a sealed review, and whether or how it has been answered, make no
// difference to the two queries that send a draft's reviews. main.stet claims that no other opens
// either for an outsider. Nothing calls this code.
import server/backend { User }
import server/private_rows { Private }
import ./access
import ./reviews
import ./state { Response, Review, State }

// `fails nothing` makes sure that refusals are caught and compared too.
pub fn sealed_review_changes_no_reply(
  edit db: State,
  user: User,
  asked_id: Text,
  paper_id: Text,
  reviewer_id: Text,
  other_review: Private<Review>,
) -> ProofOnly<Bool> fails nothing {
  claim result

  // This doesn't ask access.stet, or a mistake there would change the rule along with the code.
  // Everyone may know who has reviewed a paper, so there has to be a review in both runs.
  paper = db.papers.get(paper_id) else return proof_only(true)
  is_sealed = paper.submitted_at is none
    and user.id != reviewer_id
    and not paper.details.author_ids.has(user.id)
  if not is_sealed or not db.reviews.has((paper_id, reviewer_id)) { return proof_only(true) }

  listed_before = db.reviewer_ids(asked_id)
  all_before = reply(() => reviews.of_paper(user, db, asked_id))
  own_before = reply(() => reviews.mine(user, db, asked_id))

  db.reviews.put((paper_id, reviewer_id), other_review)

  // The same reviewers are listed, in the same order.
  listed_after = db.reviewer_ids(asked_id)
  prove every id in listed_before { listed_after.has(id) }
  prove every id in listed_after { listed_before.has(id) }
  proof same_members_sorted(listed_before, listed_after, (one, other) => one < other)

  all_after = reply(() => reviews.of_paper(user, db, asked_id))
  own_after = reply(() => reviews.mine(user, db, asked_id))
  proof_only(identical(all_before, all_after) and identical(own_before, own_after))
}

// The saved answers, if any, are replaced by any others or by none.
pub fn sealed_answers_change_no_reply(
  edit db: State,
  user: User,
  asked_id: Text,
  paper_id: Text,
  reviewer_id: Text,
  other_answers: Private<Response>?,
) -> ProofOnly<Bool> fails nothing {
  claim result

  paper = db.papers.get(paper_id) else return proof_only(true)
  is_sealed = paper.submitted_at is none
    and user.id != reviewer_id
    and not paper.details.author_ids.has(user.id)
  if not is_sealed { return proof_only(true) }

  listed_before = db.reviewer_ids(asked_id)
  all_before = reply(() => reviews.of_paper(user, db, asked_id))
  own_before = reply(() => reviews.mine(user, db, asked_id))

  spec before = db
  db.answers.remove((paper_id, reviewer_id))
  if other_answers is some(row) { db.answers.put((paper_id, reviewer_id), row) }

  prove every id: Text {
    identical(access.answers(before, user, asked_id, id), access.answers(db, user, asked_id, id))
  }

  prove every id: Text {
    identical(access.review(before, user, asked_id, id), access.review(db, user, asked_id, id))
  }

  listed_after = db.reviewer_ids(asked_id)
  prove every id in listed_before { listed_after.has(id) }
  prove every id in listed_after { listed_before.has(id) }
  proof same_members_sorted(listed_before, listed_after, (one, other) => one < other)

  all_after = reply(() => reviews.of_paper(user, db, asked_id))
  own_after = reply(() => reviews.mine(user, db, asked_id))
  prove identical(own_before, own_after)
  prove identical(all_before, all_after)
  proof_only(identical(all_before, all_after) and identical(own_before, own_after))
}

type Reply<T, E> = given(T) | refused(E)

fn reply<T, E>(query: fn() -> T fails E) -> Reply<T, E> {
  :given(query() catch refusal { return :refused(refusal) })
}
