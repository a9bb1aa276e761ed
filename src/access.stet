// Who may see and do what. Queries and mutations get their rows from these functions, and don't
// test the user themselves.
import calls
import server/backend { User }
import server/private_rows
import ../share/answer { Answers }
import ../share/assessment { Assessment }
import ../share/weaknesses { Weakness }
import ./facts
import ./manuscript { Authorship }
import ./roles
import ./state { Paper, State }

pub type Action =
  | read
  | update
  | delete
  | submit
  | review
  | withdraw
  | answer
  | report
  | ask
  | try_again

// Returns why `user` may not do `action` to this paper, or none if they may. The page is told too,
// so it offers only what the server would allow.
pub fn refusal(db: State, user: User, saved: Paper, action: Action) -> Str? {
  // Exactly those who never wrote a draft or an earlier round may review it, whatever their role.
  spec is_others_draft = saved.submitted_at is none
    and not saved.details.author_ids.has(user.id)
    and not saved.former_author_ids.has(user.id)
  claim if action is :review {
    (result is none)
      == (is_others_draft and not facts.wrote_earlier_round(db.papers, saved, user.id))
  }

  // Saved data may have a review by an earlier round's author, who can still take it back.
  claim if action is :withdraw { (result is none) == is_others_draft }

  // Each of the others is allowed just when NOTES.md says, so a fair request is never refused.
  spec is_author = saved.details.author_ids.has(user.id)
  spec is_leader = user.role >= facts.leader_rank
  spec is_draft = saved.submitted_at is none
  claim if action is :read { result is none }
  claim if action is :update { (result is none) == (is_author or is_leader) }
  claim if action is :delete { (result is none) == ((is_author or is_leader) and is_draft) }
  claim if action is :submit | :answer { (result is none) == (is_author and is_draft) }
  claim if action is :report { (result is none) == (is_author and not is_draft) }
  claim if action is :ask { (result is none) == (is_leader and is_draft) }
  claim if action is :try_again {
    (result is none) == ((is_author or is_leader) and not is_draft)
  }

  // Only one row below needs the earlier rounds, and a list of things to do asks about every paper.
  author = if action is :review and saved.is_draft() {
    manuscript.authorship(db, saved, user.id)
  } else {
    manuscript.authorship_of_round(saved, user.id)
  }

  who_may(action, author, roles.is_leader(user.role), saved.is_draft())
    else when_may(action, saved.is_draft())
}

// In each table, the first row that matches wins.
table who_may(action: Action, author: Authorship, is_leader: Bool, is_draft: Bool) -> Str? {
  :review or :withdraw | :current       | _     | _    => "You can't review your own paper."
  :review or :withdraw | :former        | _     | _    => "You can't review a paper that you were an author of."
  :review              | :earlier_round | _     | true => "You can't review this paper, since you've been an author of an earlier round."
  :ask                 | _              | false | _    => "Only a group leader can ask for reviews."
  _                    | :current       | _     | _    => none
  :update or :delete   | _              | false | _    => "Only its authors or a group leader can change this paper."
  :try_again           | _              | false | _    => "Only its authors or a group leader can try another journal."
  :submit              | _              | _     | _    => "Only its authors can mark this paper as submitted."
  :answer              | _              | _     | _    => "Only its authors can answer this paper's ticks."
  :report              | _              | _     | _    => "Only its authors can enter what the referees raised."
  _                    | _              | _     | _    => none
}

table when_may(action: Action, is_draft: Bool) -> Str? {
  :delete                      | false => "A submitted paper can't be deleted, since its reviews are on the record."
  :review or :withdraw or :ask | false => "This paper has been submitted, so its practice reviews are locked."
  :submit                      | false => "This paper has already been marked as submitted."
  :answer                      | false => "This paper has been submitted, so its answers are locked."
  :report                      | true  => "Mark the paper as submitted before you enter its referees' report."
  :try_again                   | true  => "Mark the paper as submitted before you try another journal."
  _                            | _     => none
}

pub fn allowed(db: State, user: User, saved: Paper) -> List<Action> {
  Action.all.filter(action => refusal(db, user, saved, action) is none)
}

// Returns the paper if `user` may do `action` to it. Otherwise the page shows why they may not.
pub fn paper(db: State, user: User, id: Str, action: Action) -> Paper {
  claim succeeds == allows(db, user, id, action)
  claim if succeeds { db.papers.row(id) == result }

  saved =
    db.papers.get(id) else fail calls.not_found("There's no such paper. It may have been deleted.")
  if refusal(db, user, saved, action) is some(reason) { fail calls.forbidden(reason) }
  saved
}

pub spec fn allows(db: State, user: User, id: Str, action: Action) -> Bool {
  db.papers.row(id) is some(saved) and refusal(db, user, saved, action) is none
}

pub fn check_may_add(db: State, user: User, new_paper: Paper) {
  if refusal(db, user, new_paper, :update) is not none {
    fail calls.forbidden("Include yourself. Only a group leader can add someone else's paper.")
  }
}

// Returns none if there's no such review, or if `user` may not read it. Colleagues can't read each
// other's until they're locked, so nobody earns a catch by copying.
pub fn review(db: State, user: User, paper_id: Str, reviewer_id: Str) -> Assessment? {
  claim (result is not none)
    == (db.reviews.row((paper_id, reviewer_id)) is not none
      and db.papers.row(paper_id) is some(reviewed)
      and (reviewer_id == user.id
        or reviewed.details.author_ids.has(user.id)
        or reviewed.submitted_at is not none))

  // What's given is that reviewer's review of that paper.
  claim result is none or result == facts.review_of(db, paper_id, reviewer_id)

  if is_sealed(db, user, paper_id, reviewer_id) { return none }
  stored = try db.reviews.get((paper_id, reviewer_id))
  stored.read(private_rows.read_as(stored.owner))?.assessment
}

// Answers are sealed along with their review. To anyone who may not read them, there are none.
pub fn answers(db: State, user: User, paper_id: Str, reviewer_id: Str) -> Answers {
  spec may_read = db.papers.row(paper_id) is some(reviewed)
    and (reviewer_id == user.id
      or reviewed.details.author_ids.has(user.id)
      or reviewed.submitted_at is not none)
  claim may_read or result.is_empty()
  claim if may_read {
    every kind: Weakness {
      result.get(kind) == facts.answer_of(db, paper_id, reviewer_id, kind)
    }
  }

  if is_sealed(db, user, paper_id, reviewer_id) { return Map() }
  stored = db.answers.get((paper_id, reviewer_id)) else return Map()
  stored.read(private_rows.read_as(stored.owner))?.answers else never
}

fn is_sealed(db: State, user: User, paper_id: Str, reviewer_id: Str) -> Bool {
  saved = db.papers.get(paper_id) else return true
  saved.is_draft() and reviewer_id != user.id and not saved.has_author(user.id)
}
