// What the server saves, and the rules that it follows. Rows are held in memory, and each change is
// synced to a log on disk before the reply is sent.
import server/members { Members }
import server/private_rows { Private }
import server/saved_state
import server/store
import ../share/answer { Answers }
import ../share/assessment { Assessment }
import ../share/details { Details }
import ../share/weaknesses { Weakness }
import ./roles
import ./roles { Role }
import ./rules

// A form shows the message that follows each `where`.
pub type UserName = Text
  where not it.is_blank() and it.char_count() <= 100, "Enter a name of up to 100 characters."

// Everyone who was ever invited keeps their row, since papers and reviews may name them. `has_left`
// is true while their account is disabled, so it covers an invitee who has been withdrawn as well
// as a member who has left. `State.is_withdrawn` tells those apart.
pub data Person { name: UserName, has_left: Bool = false }

// The link of an invitation that hasn't been accepted. `sender_id` is the leader who last sent it,
// and it `has_lapsed` once they've stopped being one.
pub data InvitationLink { sender_id: Text, has_lapsed: Bool = false }

// `former_author_ids` has those who were taken off it, who still may not review it. `earlier_id`
// is the paper that it's the next round of.
pub data Paper {
  details: Details,
  former_author_ids: List<Text> = [],
  submitted_at: Moment? = none,
  earlier_id: Text? = none,
}

pub data PaperIndexes { earlier_id: store.Index<Text> }

pub PaperIndexes is store.Indexes<Text, Paper> {
  fn add_keys(edit self, _id: Text, paper: Paper) {
    if paper.earlier_id is some(id) { @earlier_id.add_unique(id) }
  }
}

pub fn Paper.is_draft(self) -> Bool { @submitted_at is none }

pub fn Paper.has_author(self, person_id: Str) -> Bool { @details.author_ids.has(person_id) }

pub fn Paper.ever_had_author(self, person_id: Str) -> Bool {
  @details.author_ids.has(person_id) or @former_author_ids.has(person_id)
}

pub fn Paper.all_author_ids(self) -> List<Text> {
  // The rules and the code share this, so only this claim would notice a mistake in it.
  claim every id: Text {
    result.has(id) == (@details.author_ids.has(id) or @former_author_ids.has(id))
  }

  @details.author_ids + @former_author_ids
}

pub fn Paper.with_details(self, details: Details) -> Paper {
  claim result.details == details and result.submitted_at == @submitted_at

  // Nobody is forgotten, and nobody is barred from reviewing who was never an author.
  claim every id: Text {
    result.ever_had_author(id) == (@ever_had_author(id) or details.author_ids.has(id))
  }

  former_author_ids = @all_author_ids().filter(id => not details.author_ids.has(id))
  Paper { ..self, details, former_author_ids }
}

pub data Review { assessment: Assessment }

// What the authors have said to one review.
pub data Response { answers: Answers }

pub data Report { assessment: Assessment, entered_at: Moment }

// The leader has asked someone for a review.
pub data Request { is_declined: Bool = false }

// What a paper's history records. No case has an address, since every member reads these.
pub type Event =
  | submitted
  | report_entered(added: List<Weakness>)
  | report_changed(added: List<Weakness>, dropped: List<Weakness>)
  | report_removed(dropped: List<Weakness>)
  | readdressed(invitee_id: Text)

pub data HistoryLine { by_id: Text, at: Moment, event: Event }

pub type State {
  pub people: store.Table<Text, Person> = store.Table(),  // by account id
  pub papers: store.Table<Text, Paper, store.InMemory, PaperIndexes> = store.Table(),  // by id

  // By the ids of the paper and the reviewer. Only access.review and the rules can look inside one.
  pub reviews: store.Table<(Text, Text), Private<Review>> = store.Table(),
  pub reports: store.Table<Text, Report> = store.Table(),            // by paper id
  pub requests: store.Table<(Text, Text), Request> = store.Table(),  // keyed as reviews are

  // By the paper's id and the line's position, which counts from 0.
  pub history: store.Table<(Text, Int), HistoryLine> = store.Table(),

  // Keyed as reviews are. Even whether there's a row is secret, so read them by access.answers.
  pub answers: store.Table<(Text, Text), Private<Response>> = store.Table(),

  // By the invitee's id. An invitation has no row if it was sent before senders were saved.
  pub links: store.Table<Text, InvitationLink> = store.Table(),
}

pub State is store.Tables

pub const database = saved_state.Database<State>.new()

// Users sign in with an email address that they've shown is theirs. Their session is in a cookie.
pub const store_options: saved_state.Options = saved_state.Options {
  members: members.Options {
    token_transport: :cookie,
    names: :confirmed_emails,
    // This lets one leader demote or remove another.
    top_role: Role.leader.rank(),
  },
}

pub State is saved_state.Stored {
  keeps_members = true
  keeps_jobs = true
  staff_role = Role.leader.rank()  // The lowest rank for an export that takes `Staff`.

  // This runs after every change, whichever mutation or job made it. If a rule is broken, nothing
  // is saved. Each `proved require` has `stet prove` show that no mutation can break its rule.
  // rules.stet and state.tests follow the order that's here.
  fn rules(before: State, after: State, edit tx: saved_state.Tx) {
    // A new table won't compile until it's listed here, as a reminder to give it a rule.
    State {
      people: _,
      papers: _,
      reviews: _,
      reports: _,
      requests: _,
      history: _,
      answers: _,
      links: _,
    } = after

    (user_id, is_leader) = (copy tx.user_id, roles.is_leader(tx.role))

    // ## People

    own_details = tx.keeps_rule(
      "only a leader changes someone else's details",
      is_leader or rules.changes_only_own_details(before, after, user_id),
    )
    proved require own_details

    people_kept = tx.keeps_rule("nobody's row is removed", rules.keeps_people(before, after))
    proved require people_kept

    authors_names = tx.keeps_rule(
      "nobody takes the name of an author or a former author",
      rules.takes_no_authors_name(before, after, user_id),
    )
    proved require authors_names

    names_kept = tx.keeps_rule(
      "nobody else gives an author or a former author another name",
      rules.renames_no_other_author(before, after, user_id),
    )
    proved require names_kept

    // ## Invitations

    senders_true = tx.keeps_rule(
      "a link is saved under the leader who sends it",
      rules.sends_only_own_links(before, after, user_id, is_leader),
    )
    proved require senders_true

    lapses_kept = tx.keeps_rule(
      "a link that has lapsed lets nobody in",
      rules.uses_no_lapsed_link(before, after),
    )
    proved require lapses_kept

    // ## Papers

    own_papers = tx.keeps_rule(
      "only its authors or a leader change a paper",
      is_leader or rules.changes_only_own_papers(before, after, user_id),
    )
    proved require own_papers

    authors_remembered = tx.keeps_rule(
      "a paper remembers everyone who was its author",
      rules.remembers_authors(before, after),
    )
    proved require authors_remembered

    author_submits = tx.keeps_rule(
      "only an author submits a paper",
      rules.submits_only_own_papers(before, after, user_id),
    )
    proved require author_submits

    stays_submitted =
      tx.keeps_rule("a submitted paper stays submitted", rules.keeps_submissions(before, after))
    proved require stays_submitted

    // ## Rounds

    earlier_rounds_kept = tx.keeps_rule(
      "a paper's earlier round never changes",
      rules.keeps_earlier_rounds(before, after),
    )
    proved require earlier_rounds_kept

    author_tries_again = tx.keeps_rule(
      "only its authors or a leader start a paper's next round",
      is_leader or rules.follows_only_own_papers(before, after, user_id),
    )
    proved require author_tries_again

    authors_handed_on = tx.keeps_rule(
      "a next round remembers everyone who had been the paper's author",
      rules.hands_on_authors(before, after),
    )
    proved require authors_handed_on

    // These two aren't invariants, since earlier releases saved reviews that break them.
    no_earlier_author_reviews = tx.keeps_rule(
      "no author of a round reviews a later one",
      rules.adds_no_review_by_earlier_author(before, after),
    )
    proved require no_earlier_author_reviews

    no_later_reviewer_author = tx.keeps_rule(
      "no reviewer of a round becomes an author of an earlier one",
      rules.adds_no_later_reviewer_as_author(before, after),
    )
    proved require no_later_reviewer_author

    // ## Reviews

    own_reviews = tx.keeps_rule(
      "only its reviewer changes a review",
      rules.changes_only_own_reviews(before, after, user_id),
    )
    proved require own_reviews

    reviews_locked = tx.keeps_rule(
      "a submitted paper's reviews are locked",
      rules.reviews_only_drafts(before, after),
    )
    proved require reviews_locked

    // ## Answers

    author_answers = tx.keeps_rule(
      "only a current author answers, and only to a tick as it stands",
      rules.answers_only_own_papers(before, after, user_id),
    )
    proved require author_answers

    answers_follow_ticks = tx.keeps_rule(
      "no answer outlasts its tick or that tick's note",
      rules.drops_answers_with_ticks(before, after),
    )
    proved require answers_follow_ticks

    answers_locked = tx.keeps_rule(
      "a submitted paper's answers are locked",
      rules.answers_only_drafts(before, after),
    )
    proved require answers_locked

    // ## Reports

    author_reports = tx.keeps_rule(
      "only an author enters a report, after submission",
      rules.reports_only_own_submissions(before, after, user_id),
    )
    proved require author_reports

    // ## Requests

    leader_asks = tx.keeps_rule(
      "only a leader asks for a review",
      is_leader or rules.only_declines_own_requests(before, after, user_id),
    )
    proved require leader_asks

    declines_kept = tx.keeps_rule(
      "someone who has declined is only asked again once they're off the list",
      rules.keeps_declines(before, after),
    )
    proved require declines_kept

    // ## Histories

    submissions_recorded = tx.keeps_rule(
      "a paper's history has its submission",
      rules.records_submissions(before, after),
    )
    proved require submissions_recorded

    reports_recorded = tx.keeps_rule(
      "a paper's history has every change to its report",
      rules.records_report_changes(before, after),
    )
    proved require reports_recorded

    lines_true = tx.keeps_rule(
      "a new line of history says what was done, by whom and when",
      rules.adds_only_true_lines(before, after, user_id, tx.now),
    )
    proved require lines_true

    lines_kept = tx.keeps_rule(
      "a line of history never changes, and goes only with its draft",
      rules.keeps_history(before, after),
    )
    proved require lines_kept
  }

  // These hold of all the rows, and a release tests them on the rows that it starts with.
  fn invariants(before: State, after: State, edit checks: saved_state.Checks) {
    no_own_review = checks.keeps_rule(
      "nobody reviews their own paper",
      rules.adds_no_review_by_author(before, after),
    )
    proved require no_own_review

    no_reviewer_author = checks.keeps_rule(
      "no reviewer becomes an author",
      rules.adds_no_reviewer_as_author(before, after),
    )
    proved require no_reviewer_author

    reports_follow_submission = checks.keeps_rule(
      "a paper that has a report has been submitted",
      rules.reports_are_of_submissions(before, after),
    )
    proved require reports_follow_submission

    rounds_follow_submission = checks.keeps_rule(
      "a paper that has a next round has been submitted",
      rules.follows_only_submissions(before, after),
    )
    proved require rounds_follow_submission

    one_next_round = checks.keeps_rule(
      "a paper has at most one next round",
      rules.adds_no_second_next_round(before, after),
    )
    proved require one_next_round

    nothing_left_behind = checks.keeps_rule(
      "a deleted draft's reviews, answers, requests and history go with it",
      rules.leaves_nothing_behind(before, after),
    )
    proved require nothing_left_behind
  }
}

pub fn State.name_of(self, person_id: Str) -> Text { @people.get(person_id)?.name else "" }

pub fn State.is_in_group(self, person_id: Str) -> Bool { @people.get(person_id)?.has_left == false }

// Whether they're out of the group without ever having joined it, which only their account can say.
// Someone who was withdrawn by an early release has no account.
pub fn State.is_withdrawn(self, accounts: Members, person_id: Str) -> Bool {
  @people.get(person_id)?.has_left == true and accounts.get(person_id)?.invited != false
}

pub fn State.reviewer_ids(self, paper_id: Str) -> List<Text> {
  claim every id: Text { result.has(id) == (@reviews.row((paper_id, id)) is not none) }
  claim result.strictly_sorted((one, other) => one < other)

  @reviews.all().under(paper_id).keys().map(key => key.1)
}

pub fn State.next_round_id(self, paper_id: Str) -> Text? {
  @papers.find(it => it.earlier_id, paper_id).map(row => row.0)
}

pub fn State.has_declined(self, paper_id: Str, person_id: Str) -> Bool {
  @requests.get((paper_id, person_id))?.is_declined == true
}
