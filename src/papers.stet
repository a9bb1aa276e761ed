// The group's papers.
import calls { Edit, Seen }
import fields
import server/backend { Tx, User }
import server/members { Members }
import ../share/details { Details }
import ../share/weaknesses { Weakness }
import ./access
import ./access { Action }
import ./colleagues
import ./colleagues { Colleague }
import ./facts
import ./manuscript
import ./paper_history
import ./refereed
import ./rounds
import ./rounds { Round }
import ./state { Paper, State }

pub type Stage = draft | submitted | reported

// `raised` counts the weaknesses in its report, and `foreseen` those that a reviewer had ticked.
pub data ListedPaper {
  key id: Text,
  title: Text,
  authors: Text,
  journal: Text,
  stage: Stage,
  review_count: Int,
  raised: Int,
  foreseen: Int,
}

pub ListedPaper is fields.Fields

// What someone goes by when they submit or delete a paper. Their screen may be out of date, so the
// page passes this back, and the mutation refuses if it has changed since.
pub data Heading { id: Text, title: Text, review_count: Int }

pub data ShownPaper {
  id: Text,
  heading: Heading,
  details: Details,
  authors: List<Colleague>,
  former_authors: List<Colleague>,
  stage: Stage,
  submitted_at: Moment?,
  earlier: Round?,
  next: Round?,
  allowed: List<Action>,
}

// Gives the newest first.
export query list(user: User, db: State) -> List<ListedPaper> {
  db.papers.all().reversed().map(row => listed(db, user, row.key(), row.value()))
}

fn listed(db: State, user: User, id: Str, paper: Paper) -> ListedPaper {
  outcome = refereed.outcome_of(db, user, id)
  ListedPaper {
    id,
    title: paper.details.title,
    authors: paper.details.author_ids.map(author_id => db.name_of(author_id)).join(", "),
    journal: paper.details.journal,
    stage: stage_of(db, id, paper),
    review_count: db.reviews.count_under(id),
    raised: outcome?.report.findings.size else 0,
    foreseen: Weakness.all.count(kind => outcome?.verdict(kind) == :foreseen),
  }
}

fn stage_of(db: State, id: Str, paper: Paper) -> Stage {
  if paper.is_draft() { :draft } else if db.reports.has(id) { :reported } else { :submitted }
}

fn heading_of(db: State, id: Str, paper: Paper) -> Heading {
  Heading { id, title: paper.details.title, review_count: db.reviews.count_under(id) }
}

// A form's screen passes the action that it's for, and so is refused with the reason.
export query one(user: User, db: State, id: Text, action: Action = :read) -> ShownPaper {
  // Each link leads to a paper that's there, and has its journal's present name.
  claim if succeeds {
    [result.earlier, result.next].all(
      link => link is not some(round) or db.papers.row(round.id)?.details.journal == round.journal
    )
  }

  // They're this paper's own earlier and next rounds, and neither is left out.
  claim if succeeds {
    every other: Text {
      (result.earlier?.id == other)
        == (facts.is_next_round(db, other, id) and db.papers.row(other) is not none)
    }
  }

  claim if succeeds {
    if result.next is some(next) {
      facts.is_next_round(db, id, next.id)
    } else {
      not facts.has_next_round(db, id)
    }
  }

  paper = access.paper(db, user, id, action)
  ShownPaper {
    id,
    heading: heading_of(db, id, paper),
    details: paper.details,
    authors: paper.details.author_ids.map(author_id => colleagues.named(db, author_id)),
    former_authors: colleagues.by_name(db, paper.former_author_ids),
    stage: stage_of(db, id, paper),
    submitted_at: paper.submitted_at,
    earlier: rounds.linked(db, paper.earlier_id),
    next: rounds.linked(db, db.next_round_id(id)),
    allowed: access.allowed(db, user, paper),
  }
}

export mutation add(user: User, edit db: State, edit tx: Tx, details: Details) -> Text {
  paper = Paper { details }
  access.check_may_add(db, user, paper)
  id = tx.new_id()
  check_new_authors(db, tx.members, id, details.author_ids, [])
  db.papers.insert(id, paper)
  id
}

export mutation update(
  user: User,
  edit db: State,
  edit tx: Tx,
  id: Text,
  change: Edit<Details>,
) -> Details {
  saved = access.paper(db, user, id, :update)
  details = change.over(saved.details)
  check_new_authors(db, tx.members, id, details.author_ids, saved.details.author_ids)
  db.papers.put(id, saved.with_details(details))
  details
}

export mutation submit(user: User, edit db: State, edit tx: Tx, seen: Seen<Heading>) {
  // An author who is told that it worked has locked that paper's reviews, and no other's.
  claim if succeeds { db.papers.row(seen.value.id)?.submitted_at is not none }
  claim db.papers.differs_only_at(old db.papers, seen.value.id)

  id = seen.value.id
  saved = access.paper(db, user, id, :submit)
  seen.check_unchanged(heading_of(db, id, saved))
  db.papers.put(id, Paper { ..saved, submitted_at: tx.now })
  paper_history.record(edit db, tx, id, :submitted)
}

export mutation delete(user: User, edit db: State, seen: Seen<Heading>) {
  claim if succeeds { db.papers.row(seen.value.id) is none }
  claim db.papers.differs_only_at(old db.papers, seen.value.id)

  // Deleting a next round, or any other draft, changes no submitted paper and nobody's figures.
  claim facts.keeps_the_record(old db, db)

  // Its answers go with it, and no other paper loses a review or an answer.
  claim every key: (Text, Text) {
    if key.0 == seen.value.id {
      fails or db.answers.row(key) is none
    } else {
      db.reviews.row(key) == (old db.reviews).row(key)
        and db.answers.row(key) == (old db.answers).row(key)
    }
  }

  id = seen.value.id
  seen.check_unchanged(heading_of(db, id, access.paper(db, user, id, :delete)))
  _ = db.reviews.remove_range(:under(id))
  for key in db.requests.all().under(id).keys() { db.requests.remove(key) }
  _ = db.answers.remove_range(:under(id))
  _ = db.history.remove_range(:under(id))

  // No row is missed, which is what `rules.leaves_nothing_behind` and the rules on answers need.
  prove every reviewer_id: Text {
    db.reviews.row((id, reviewer_id)) is none
      and db.requests.row((id, reviewer_id)) is none
      and db.answers.row((id, reviewer_id)) is none
  }

  prove db.reviews.count_in(:under(id)) == 0 and db.requests.count_in(:under(id)) == 0
  db.papers.remove(id)
}

// A withdrawn invitee can stay on a paper, but can't be put on one. Nor can an id that's nobody's.
fn check_new_authors(
  db: State,
  accounts: Members,
  paper_id: Str,
  author_ids: [Text],
  saved_ids: [Text],
) {
  new_ids = author_ids.filter(id => not saved_ids.has(id))
  if new_ids.first_where(id => not db.people.has(id) or db.is_withdrawn(accounts, id))
      is some(outsider_id) {
    name = db.people.get(outsider_id)?.name else "That person"
    fail calls.invalid("{name} is no longer invited, so can't be made an author.")
  }

  if author_ids.first_where(id => db.reviews.has((paper_id, id))) is some(reviewer_id) {
    fail calls.invalid(
      "{db.name_of(reviewer_id)} has reviewed this paper, so can't be one of its authors."
    )
  }

  if new_ids.first_where(id => manuscript.reviewed_later_round(db, paper_id, id))
      is some(reviewer_id) {
    fail calls.invalid(
      "{db.name_of(reviewer_id)} has reviewed a later round of this paper, so can't be one of its authors."
    )
  }
}
