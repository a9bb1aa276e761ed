// What the saved rows say, for the claims to go by. This reads the rows themselves, and calls none
// of the code that the claims judge. It's never built, so it can look inside any review.
import server/members { Members }
import server/private_rows
import server/store
import ../share/answer { Answer }
import ../share/assessment { Assessment, Finding }
import ../share/weaknesses { Weakness }
import ./scoring { names }
import ./state { Paper, PaperIndexes, State }

// This is written out, since a saved rank can't change its meaning.
pub const leader_rank = 5

pub spec fn review_of(db: State, paper_id: Str, reviewer_id: Str) -> Assessment? {
  stored = try db.reviews.row((paper_id, reviewer_id))
  stored.read(private_rows.read_as(stored.owner))?.assessment
}

// A tick is one reviewer's tick of one kind, with its note.
pub spec fn tick_of(db: State, paper_id: Str, reviewer_id: Str, kind: Weakness) -> Finding? {
  review_of(db, paper_id, reviewer_id)?.finding(kind)
}

pub spec fn answer_of(db: State, paper_id: Str, reviewer_id: Str, kind: Weakness) -> Answer? {
  stored = try db.answers.row((paper_id, reviewer_id))
  stored.read(private_rows.read_as(stored.owner))?.answers.get(kind)
}

pub spec fn unanswered_in(db: State, paper_id: Str, reviewer_id: Str) -> Int {
  Weakness.all.count(
    kind => tick_of(db, paper_id, reviewer_id, kind) is not none
      and answer_of(db, paper_id, reviewer_id, kind) is none
  )
}

pub spec fn is_refereed(db: State, paper_id: Str) -> Bool {
  db.reports.row(paper_id) is not none and db.papers.row(paper_id)?.submitted_at is not none
}

// A catch is the same weakness, ticked by the reviewer and raised by the referees, on the same
// paper.
pub spec fn is_catch(db: State, paper_id: Str, reviewer_id: Str, kind: Weakness) -> Bool {
  is_refereed(db, paper_id)
    and db.reports.row(paper_id) is some(report)
    and names(report.assessment, kind)
    and review_of(db, paper_id, reviewer_id) is some(review)
    and names(review, kind)
}

pub spec fn has_caught(db: State, reviewer_id: Str, kind: Weakness) -> Bool {
  any paper_id: Text { is_catch(db, paper_id, reviewer_id, kind) }
}

// Each kind counts once, whether one of them has caught it or both have, and however often.
pub spec fn coverage(db: State, one: Str, other: Str) -> Int {
  Weakness.all.count(kind => has_caught(db, one, kind) or has_caught(db, other, kind))
}

pub proof fn coverage_has_no_order(db: State, one: Str, other: Str) {
  claim coverage(db, one, other) == coverage(db, other, one)
}

pub spec fn is_member(db: State, id: Str) -> Bool { db.people.row(id)?.has_left == false }

// An account is `invited` until its person has accepted, by choosing a password.
pub spec fn has_joined(accounts: Members, id: Str) -> Bool {
  accounts.get(id) is some(account) and not account.invited
}

pub spec fn may_be_suggested(db: State, paper_id: Str, id: Str) -> Bool {
  is_member(db, id)
    and db.papers.row(paper_id) is some(paper)
    and not paper.details.author_ids.has(id)
    and not paper.former_author_ids.has(id)
    and not wrote_earlier_round(db.papers, paper, id)
    and db.requests.row((paper_id, id))?.is_declined != true
}

pub spec fn is_next_round(db: State, earlier_id: Str, next_id: Str) -> Bool {
  db.papers.row(next_id)?.earlier_id == earlier_id
}

pub spec fn has_next_round(db: State, paper_id: Str) -> Bool {
  any next_id: Text { is_next_round(db, paper_id, next_id) }
}

// The same papers are submitted, with the same details, reviews, answers, reports and history. The
// figures are worked out from those and the people alone.
pub spec fn keeps_the_record(before: State, after: State) -> Bool {
  identical(after.people, before.people)
    and identical(after.reports, before.reports)
    and every id: Text {
      if before.papers.row(id)?.submitted_at is none {
        after.papers.row(id)?.submitted_at is none
      } else {
        after.papers.row(id) == before.papers.row(id)
          and every reviewer_id: Text {
            after.reviews.row((id, reviewer_id)) == before.reviews.row((id, reviewer_id))
              and after.answers.row((id, reviewer_id)) == before.answers.row((id, reviewer_id))
          }
          and every position: Int {
            after.history.row((id, position)) == before.history.row((id, position))
          }
      }
    }
}

// Each paper that has ever had this author has gained a line which says so.
pub spec fn records_readdress(before: State, after: State, invitee_id: Str) -> Bool {
  every paper_id: Text {
    if before.papers.row(paper_id) is some(paper)
        and (paper.details.author_ids.has(invitee_id) or paper.former_author_ids.has(invitee_id)) {
      next = before.history.count_under(paper_id)
      after.history.row((paper_id, next))?.event is some(:readdressed(id)) and id == invitee_id
    }
  }
}

// Each link that this person was the last to send has lapsed, and no other has changed.
pub spec fn lapses_links_from(before: State, after: State, sender_id: Str) -> Bool {
  every id: Text {
    if before.links.row(id)?.sender_id == sender_id {
      after.links.row(id)?.has_lapsed == true
    } else {
      after.links.row(id) == before.links.row(id)
    }
  }
}

// ## Earlier rounds
// These take the papers alone, so that a proof knows that no other table sways them.

pub type Papers = store.Table<Text, Paper, store.InMemory, PaperIndexes>

pub spec data Steps { count: Int }

// Gives the round that's reached from this paper by its own link, and then by `steps` more.
pub spec fn round_before(papers: Papers, paper: Paper, steps: Int) -> Text? {
  if steps <= 0 { return paper.earlier_id }
  papers.row(try round_before(papers, paper, steps - 1))?.earlier_id
}

pub spec fn is_earlier_round(papers: Papers, earlier_id: Str, paper: Paper) -> Bool {
  any steps: Steps {
    steps.count >= 0 and round_before(papers, paper, steps.count) == earlier_id
  }
}

pub spec fn wrote_earlier_round(papers: Papers, paper: Paper, person_id: Str) -> Bool {
  any id: Text {
    is_earlier_round(papers, id, paper)
      and papers.row(id) is some(earlier)
      and (earlier.details.author_ids.has(person_id) or earlier.former_author_ids.has(person_id))
  }
}

pub proof fn reaches_earlier_round(papers: Papers, paper: Paper, steps: Steps, id: Str) {
  require steps.count >= 0 and round_before(papers, paper, steps.count) == id
  claim is_earlier_round(papers, id, paper)
}

pub proof fn none_before_the_first(papers: Papers, paper: Paper, first: Int, steps: Int) {
  require 0 <= first <= steps and round_before(papers, paper, first) is none
  claim round_before(papers, paper, steps) is none

  if steps > first { none_before_the_first(papers, paper, first, steps - 1) }
}

// The rounds after a paper are its next round, and the rounds after that one.
pub proof fn later_rounds_follow_the_next(papers: Papers, id: Str, next_id: Str, later: Paper) {
  require every other: Text { (papers.row(other)?.earlier_id == id) == (other == next_id) }
  claim is_earlier_round(papers, id, later)
    == (later.earlier_id == id or is_earlier_round(papers, next_id, later))

  if later.earlier_id == id { reaches_earlier_round(papers, later, Steps { count: 0 }, id) }

  prove every steps: Steps {
    if steps.count >= 0 and round_before(papers, later, steps.count) == next_id {
      is_earlier_round(papers, id, later)
    }
  } by {
    reaches_earlier_round(papers, later, Steps { count: steps.count + 1 }, id)
  }

  prove every steps: Steps {
    if steps.count > 0 and round_before(papers, later, steps.count) == id {
      is_earlier_round(papers, next_id, later)
    }
  } by {
    reaches_earlier_round(papers, later, Steps { count: steps.count - 1 }, next_id)
  }
}
