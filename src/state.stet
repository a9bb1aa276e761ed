// What the server saves, and the rules that it follows. Rows are held in memory, and each change is
// synced to a log on disk before the reply is sent.
import server/members
import server/private_rows { Private }
import server/saved_state
import server/store
import ../share/assessment { Assessment }
import ../share/details { Details }
import ./roles
import ./roles { Role }

// A form shows the message that follows each `where`.
pub type UserName = Text
  where not it.is_blank() and it.char_count() <= 100, "Enter a name of up to 100 characters."

// Someone who has left keeps their row, since papers and reviews still name them.
pub data Person { name: UserName, has_left: Bool = false }

// `former_author_ids` has those who were taken off it, who still may not review it.
pub data Paper {
  details: Details,
  former_author_ids: List<Text> = [],
  submitted_at: Moment? = none,
}

pub fn Paper.is_draft(self) -> Bool { @submitted_at is none }

pub fn Paper.has_author(self, person_id: Str) -> Bool { @details.author_ids.has(person_id) }

pub fn Paper.ever_had_author(self, person_id: Str) -> Bool {
  @details.author_ids.has(person_id) or @former_author_ids.has(person_id)
}

pub fn Paper.all_author_ids(self) -> List<Text> { @details.author_ids + @former_author_ids }

pub fn Paper.with_details(self, details: Details) -> Paper {
  former_author_ids = @all_author_ids().filter(id => not details.author_ids.has(id))
  Paper { ..self, details, former_author_ids }
}

pub data Review { assessment: Assessment }

pub data Report { assessment: Assessment, entered_at: Moment }

// The leader has asked someone for a review.
pub data Request { is_declined: Bool = false }

pub type State {
  pub people: store.Table<Text, Person> = store.Table(),  // by account id
  pub papers: store.Table<Text, Paper> = store.Table(),   // by id

  // By the ids of the paper and the reviewer. Only access.review can look inside one.
  pub reviews: store.Table<(Text, Text), Private<Review>> = store.Table(),
  pub reports: store.Table<Text, Report> = store.Table(),            // by paper id
  pub requests: store.Table<(Text, Text), Request> = store.Table(),  // keyed as reviews are
}

pub State is store.Tables

pub const database = saved_state.Database<State>.new()

// Users sign in with an email address that they've shown is theirs. Their session is in a cookie.
pub const store_options: saved_state.Options = saved_state.Options {
  members: members.Options {
    token_transport: :cookie,
    names: :confirmed_emails,
    // This lets one leader demote or remove another.
    top_role: Role.leader.rank(),
  },
}

pub State is saved_state.Stored {
  keeps_members = true
  keeps_jobs = true
  staff_role = Role.leader.rank()  // The lowest rank for an export that takes `Staff`.

  // This runs after every change, whichever mutation or job made it. If a rule is broken, nothing
  // is saved. Each `proved require` has `stet prove` show that no mutation can break its rule.
  fn rules(before: State, after: State, edit tx: saved_state.Tx) {
    // A new table won't compile until it's listed here.
    State { people, papers, reviews, reports, requests } = after
    is_leader = roles.is_leader(tx.role)

    only_own_name = people.all_changes(before.people, (id, _, _) => id == tx.user_id)
    tx.guard_rule("only a leader changes someone else's details", only_own_name or is_leader)

    only_own_papers = papers.all_changes(before.papers, (_, old_paper, new_paper) => {
      paper = old_paper else new_paper else return true
      paper.has_author(tx.user_id) or is_leader
    })

    kept_own_papers = tx.keeps_rule("only its authors or a leader change a paper", only_own_papers)
    proved require kept_own_papers

    authors_remembered = papers.all_changes(before.papers, (_, old_paper, new_paper) => {
      (some(was), some(now)) = (old_paper, new_paper) else return true
      was.all_author_ids().all(id => now.ever_had_author(id))
    })

    kept_authors =
      tx.keeps_rule("a paper remembers everyone who was its author", authors_remembered)
    proved require kept_authors

    stays_submitted = papers.all_changes(before.papers, (_, old_paper, new_paper) => {
      old_paper?.submitted_at is none or new_paper?.submitted_at == old_paper?.submitted_at
    })

    kept_submitted = tx.keeps_rule("a submitted paper stays submitted", stays_submitted)
    proved require kept_submitted

    author_submits = papers.all_changes(before.papers, (_, old_paper, new_paper) => {
      new_paper?.submitted_at is none
        or (old_paper is some(was) and (not was.is_draft() or was.has_author(tx.user_id)))
    })

    kept_submitter = tx.keeps_rule("only an author submits a paper", author_submits)
    proved require kept_submitter

    only_own_reviews = reviews.all_changes(before.reviews, (key, _, review) => {
      (paper_id, reviewer_id) = key
      reviewer_id == tx.user_id or (review is none and not papers.has(paper_id))
    })

    kept_own_reviews = tx.keeps_rule("only its reviewer changes a review", only_own_reviews)
    proved require kept_own_reviews

    only_drafts = reviews.all_changes(before.reviews, (key, _, _) => {
      before.papers.get(key.0) is some(paper) and paper.submitted_at is none
    })

    kept_lock = tx.keeps_rule("a submitted paper's reviews are locked", only_drafts)
    proved require kept_lock

    author_reports = reports.all_changes(before.reports, (id, _, _) => {
      before.papers.get(id) is some(paper) and not paper.is_draft() and paper.has_author(tx.user_id)
    })

    kept_reports = tx.keeps_rule("only an author enters a report, after submission", author_reports)
    proved require kept_reports

    leader_asks = requests.all_changes(before.requests, (key, old_request, new_request) => {
      (paper_id, reviewer_id) = key
      is_own_refusal =
        reviewer_id == tx.user_id and old_request is not none and new_request?.is_declined == true
      is_leader or is_own_refusal or (new_request is none and not papers.has(paper_id))
    })

    kept_requests = tx.keeps_rule("only a leader asks for a review", leader_asks)
    proved require kept_requests
  }

  // These hold of all the rows, and a release tests them on the rows that it starts with.
  fn invariants(before: State, after: State, edit checks: saved_state.Checks) {
    State { papers, reviews, .. } = after

    // This takes two rules, since either a new review or a new author could break it.
    no_author_reviews = reviews.all_changes(before.reviews, (key, _, review) => {
      (paper_id, reviewer_id) = key
      review is none
        or (papers.get(paper_id) is some(paper) and not paper.ever_had_author(reviewer_id))
    })

    kept_reviewers = checks.keeps_rule("nobody reviews their own paper", no_author_reviews)
    proved require kept_reviewers

    no_reviewer_writes = papers.all_changes(before.papers, (id, old_paper, new_paper) => {
      paper = new_paper else return true
      paper.all_author_ids().all(author_id => {
        old_paper?.ever_had_author(author_id) == true or not reviews.has((id, author_id))
      })
    })

    kept_new_authors = checks.keeps_rule("no reviewer becomes an author", no_reviewer_writes)
    proved require kept_new_authors
  }
}

pub fn State.name_of(self, person_id: Str) -> Text { @people.get(person_id)?.name else "" }

pub fn State.is_in_group(self, person_id: Str) -> Bool { @people.get(person_id)?.has_left == false }

pub fn State.reviewer_ids(self, paper_id: Str) -> List<Text> {
  @reviews.all().under(paper_id).keys().map(key => key.1)
}

pub fn State.has_declined(self, paper_id: Str, person_id: Str) -> Bool {
  @requests.get((paper_id, person_id))?.is_declined == true
}
