// These tests break each rule in `State.rules` on purpose. The mutations never do, so nothing else
// would notice if a rule were weakened or removed. The same works for a rule that you add.
import ../share/answer { Answer, Stance }
import ../share/assessment { Finding }

// Returns whether the rules let `user_id` make this edit, starting from a State in which Ann has
// a draft and a submitted paper, and Bo has reviewed both. Cy has been asked to review the draft,
// and Flo has declined to. Ann has also taken over a draft of Ed's, and submitted one unreviewed.
// A last one has been refereed, and it and her first draft each have a line of history.
// That one has a next round. Another that she submitted was once Ed's.
// Both of Bo's reviews tick samples and figures, and Ann has answered samples.
fn is_allowed(user_id: Str, role: Int = 0, make_edit: fn(edit State)) -> Bool {
  var before = State {}
  before.people.insert("cy", Person { name: "Cy" })
  before.people.insert("ann", Person { name: "Ann" })
  before.people.insert("ed", Person { name: "Ed", has_left: true })
  before.papers.insert("1", paper_by("ann"))
  before.papers.insert("handed on", paper_by("ed").with_details(paper_by("ann").details))
  for id in ["sent", "unreviewed", "refereed"] {
    before.papers.insert(id, submitted(paper_by("ann")))
  }

  before.papers.insert("next", next_round("refereed"))
  before.papers.insert("once Ed's", submitted(paper_by("ed").with_details(paper_by("ann").details)))
  for id in ["1", "sent"] {
    force_review(edit before, id, "bo")
    force_answers(edit before, id, [(:samples, :fixed, "ann")])
  }

  before.requests.insert(("1", "cy"), Request {})
  before.requests.insert(("1", "flo"), Request { is_declined: true })
  before.reports.insert("refereed", report_of([:samples, :figures]))
  for id in ["1", "refereed"] { force_line(edit before, id, "lena", :readdressed("ann")) }
  passes_rules(before, user_id, role, make_edit)
}

fn passes_rules(before: State, user_id: Str, role: Int, make_edit: fn(edit State)) -> Bool {
  var after = copy before, tx = saved_state.fake_tx(user_id, Moment.epoch(), role)
  make_edit(edit after)
  saved_state.run_rules(before, after, edit tx)
  tx.broken_rule is none  // It's an Error, whose text() is the rule's message, or else its name.
}

test "only a leader changes someone else's details" {
  cy = Person { name: "Cyrus" }
  expect is_allowed("cy", current => current.people.put("cy", cy))
  expect not is_allowed("bo", current => current.people.put("cy", cy))
  expect is_allowed("bo", Role.leader.rank(), current => current.people.put("cy", cy))
}

test "not even a leader removes someone's row" {
  expect not is_allowed("lena", Role.leader.rank(), current => current.people.remove("cy"))
}

test "nobody takes the name of an author or a former author, unless ADMIN_EMAIL adds them" {
  (rank, namesake) = (Role.leader.rank(), Person { name: each("Ann", " aNN ", "Ed") })
  expect not is_allowed("lena", rank, current => current.people.put("new", namesake))
  expect not is_allowed("cy", current => current.people.put("cy", namesake))
  expect is_allowed("new", rank, current => current.people.put("new", namesake))
  expect is_allowed("ann", current => current.people.put("ann", Person { name: "ANN" }))
}

test "not even a leader gives an author or a former author another name" {
  (rank, id) = (Role.leader.rank(), each("ann", "ed"))
  expect not is_allowed("lena", rank, current => current.people.put(id, Person { name: "Gus" }))
  expect is_allowed(id, current => current.people.put(id, Person { name: "Gus" }))
  respelled = Person { name: " {id.upper_ascii()}" }
  expect is_allowed("lena", rank, current => current.people.put(id, respelled))
}

// Max was the last to send both invitations, and Zed's link has lapsed.
fn is_allowed_on_links(user_id: Str, role: Role, make_edit: fn(edit State)) -> Bool {
  var before = State {}
  before.links.insert("yan", InvitationLink { sender_id: "max" })
  before.links.insert("zed", InvitationLink { sender_id: "max", has_lapsed: true })
  passes_rules(before, user_id, role.rank(), make_edit)
}

test "a link is saved under the leader who sends it" {
  (id, link) = (each("new", "zed"), InvitationLink { sender_id: "max" })
  expect is_allowed_on_links("max", :leader, current => current.links.put(id, link))
  expect not is_allowed_on_links("max", :member, current => current.links.put(id, link))
  expect not is_allowed_on_links("lena", :leader, current => current.links.put(id, link))
}

test "a link that has lapsed lets nobody in" {
  expect is_allowed_on_links("yan", :member, current => current.links.remove("yan"))
  expect not is_allowed_on_links("zed", :member, current => current.links.remove("zed"))
}

fn paper_by(author_id: Str) -> Paper {
  Paper { details: Details { title: "Tin perovskites", author_ids: [author_id] } }
}

test "only its authors or a leader change a paper" {
  expect is_allowed("ann", current => current.papers.put("2", paper_by("ann")))
  expect not is_allowed("bo", current => current.papers.put("2", paper_by("ann")))

  taken_over = paper_by("ann").with_details(paper_by("cy").details)
  expect not is_allowed("bo", current => current.papers.put("1", taken_over))
  expect is_allowed("bo", Role.leader.rank(), current => current.papers.put("1", taken_over))
}

test "a paper remembers everyone who was its author" {
  expect not is_allowed("ann", current => current.papers.put("1", paper_by("cy")))
  expect not is_allowed("ann", current => current.papers.put("handed on", paper_by("ann")))
}

fn submitted(paper: Paper) -> Paper { Paper { ..paper, submitted_at: Moment.epoch() } }

test "only an author submits a paper" {
  expect is_allowed("ann", current => force_submission(edit current, "ann"))
  expect not is_allowed(
    "lena",
    Role.leader.rank(),
    current => force_submission(edit current, "lena"),
  )
}

fn force_submission(edit current: State, by_id: Str) {
  current.papers.put("1", submitted(paper_by("ann")))
  force_line(edit current, "1", by_id, :submitted)
}

test "a submitted paper stays submitted" {
  expect not is_allowed("ann", current => current.papers.put("sent", paper_by("ann")))
  expect not is_allowed("ann", current => current.papers.remove(each("sent", "unreviewed")))
  sent_later = Paper { ..paper_by("ann"), submitted_at: Moment.epoch() + 1s }
  expect not is_allowed("ann", current => current.papers.put("sent", sent_later))
}

fn next_round(earlier_id: Str, author_id: Str = "ann") -> Paper {
  Paper { ..paper_by(author_id), earlier_id }
}

test "only its authors or a leader start a paper's next round" {
  expect is_allowed("ann", current => current.papers.put("2", next_round("sent")))
  expect is_allowed(
    "lena",
    Role.leader.rank(),
    current => current.papers.put("2", next_round("sent")),
  )
  taken_over = next_round("sent").with_details(paper_by("cy").details)
  expect not is_allowed("cy", current => current.papers.put("2", taken_over))
}

test "a next round follows a submitted paper that has no other" {
  (rank, id) = (Role.leader.rank(), each("1", "nothing", "refereed"))
  expect not is_allowed("lena", rank, current => current.papers.put("2", next_round(id)))
}

test "a paper's earlier round never changes, and the link goes with its draft" {
  expect not is_allowed("ann", current => current.papers.put(each("1", "next"), next_round("sent")))
  expect not is_allowed("ann", current => current.papers.put("next", paper_by("ann")))
  expect is_allowed("ann", current => current.papers.remove("next"))
}

test "a next round remembers everyone who had been the paper's author" {
  rank = Role.leader.rank()
  forgetful = each(next_round("once Ed's"), next_round("sent", author_id: "cy"))
  expect not is_allowed("lena", rank, current => current.papers.put("2", forgetful))
  mindful = Paper { ..next_round("once Ed's"), former_author_ids: ["ed"] }
  expect is_allowed("lena", rank, current => current.papers.put("2", mindful))
}

fn delete_draft(
  edit current: State,
  keeps_reviews: Bool = false,
  keeps_answers: Bool = false,
  keeps_requests: Bool = false,
  keeps_history: Bool = false,
) {
  if not keeps_history { _ = current.history.remove_range(:under("1")) }
  if not keeps_reviews { _ = current.reviews.remove_range(:under("1")) }
  if not keeps_answers { _ = current.answers.remove_range(:under("1")) }
  if not keeps_requests { _ = current.requests.remove_range(:under("1")) }
  current.papers.remove("1")
}

test "a draft is deleted by an author, and its reviews, answers, requests and history go with it" {
  expect is_allowed("ann", current => delete_draft(edit current))
  expect is_allowed("lena", Role.leader.rank(), current => delete_draft(edit current))
  expect not is_allowed("bo", current => delete_draft(edit current))
  expect not is_allowed("ann", current => delete_draft(edit current, keeps_answers: true))
  expect not is_allowed("ann", current => delete_draft(edit current, keeps_reviews: true))
  expect not is_allowed("ann", current => delete_draft(edit current, keeps_requests: true))
  expect not is_allowed("ann", current => delete_draft(edit current, keeps_history: true))
}

const usual_ticks: List<Finding> = [Finding { weakness: :samples }, Finding { weakness: :figures }]

fn force_review(
  edit current: State,
  paper_id: Str,
  reviewer_id: Str,
  remarks: Str = "",
  findings: List<Finding> = usual_ticks,
) {
  current.reviews.put((paper_id, reviewer_id), Private(reviewer_id, Review {
    assessment: Assessment { findings, remarks },
  }))
}

test "only its reviewer changes a review" {
  expect is_allowed("bo", current => force_review(edit current, "1", "bo", remarks: "Fine"))
  expect not is_allowed("ann", current => force_review(edit current, "1", "bo", remarks: "Fine"))
  expect not is_allowed("ann", current => force_review(edit current, "1", "cy"))
  expect not is_allowed("ann", current => force_withdrawal(edit current, "1"))
}

fn force_withdrawal(edit current: State, paper_id: Str) {
  current.reviews.remove((paper_id, "bo"))
  current.answers.remove((paper_id, "bo"))
}

test "a submitted paper's reviews are locked" {
  expect not is_allowed("cy", current => force_review(edit current, "sent", "cy"))
  expect not is_allowed("bo", current => force_review(edit current, "sent", "bo", remarks: "Fine"))
  expect not is_allowed("bo", current => current.reviews.remove(("sent", "bo")))
}

test "nobody reviews their own paper, or becomes an author of one that they've reviewed" {
  expect not is_allowed("ann", current => force_review(edit current, "1", "ann"))
  expect not is_allowed("ed", current => force_review(edit current, "handed on", "ed"))
  expect is_allowed("bo", current => force_review(edit current, "handed on", "bo"))
  handed_on = paper_by("ann").with_details(paper_by("bo").details)
  expect not is_allowed("ann", current => current.papers.put("1", handed_on))
}

// Ann has three rounds of one paper, and Cy was once an author of the first. Di has reviewed the
// second, and so has Cy, as an earlier release allowed.
fn is_allowed_in_rounds(user_id: Str, make_edit: fn(edit State)) -> Bool {
  var before = State {}
  before.papers.insert("first", submitted(paper_by("cy").with_details(paper_by("ann").details)))
  before.papers.insert("second", submitted(next_round("first")))
  before.papers.insert("third", next_round("second"))
  for id in ["cy", "di"] { force_review(edit before, "second", id) }
  force_review(edit before, "third", "ed")
  passes_rules(before, user_id, 0, make_edit)
}

fn force_author(edit current: State, paper_id: Str, author_id: Str) {
  was = current.papers.get(paper_id) else never
  details = Details { ..was.details, author_ids: ["ann", author_id] }
  current.papers.put(paper_id, was.with_details(details))
}

test "no author of a round reviews a later one" {
  expect not is_allowed_in_rounds("cy", current => force_review(edit current, "third", "cy"))
  expect is_allowed_in_rounds("di", current => force_review(edit current, "third", "di"))
}

test "no reviewer of a round becomes an author of an earlier one" {
  reviewer_id = each("cy", "di", "ed")
  expect not is_allowed_in_rounds(
    "ann",
    current => force_author(edit current, "first", reviewer_id),
  )
  expect is_allowed_in_rounds("ann", current => force_author(edit current, "first", "flo"))
  expect is_allowed_in_rounds("ann", current => force_author(edit current, "third", "di"))
}

// Replaces the answers to Bo's review. Each has its kind, its stance and who gave it.
fn force_answers(edit current: State, paper_id: Str, given: [(Weakness, Stance, Str)]) {
  answers = Map.of(given, it => (it.0, Answer { stance: it.1, by_id: it.2 }))
  current.answers.put((paper_id, "bo"), Private("bo", Response { answers }))
}

test "only a current author gives, changes or clears an answer" {
  (user, rank) = each(("ann", 0), ("bo", 0), ("cy", 0), ("lena", Role.leader.rank()))
  given: List<(Weakness, Stance, Str)> =
    each([(:samples, :fixed, "ann"), (:figures, :fixed, user)], [(:samples, :disagree, user)], [])

  expect is_allowed(user, rank, current => force_answers(edit current, "1", given))
    == (user == "ann")
}

test "an answer is under its giver's name, and to a tick that's there" {
  expect not is_allowed("ann", current => force_answers(edit current, "1", [
    (:figures, :fixed, "cy"),
  ]))
  expect not is_allowed("ann", current => force_answers(edit current, "1", [
    (:novelty, :fixed, "ann"),
  ]))
}

test "an answer goes when its tick or that tick's note does, and only then" {
  noted = Finding { weakness: :samples, note: "Three cells" }
  findings: List<Finding> = each([Finding { weakness: :figures }], [noted])
  expect not is_allowed("bo", current => force_review(edit current, "1", "bo", findings: findings))
  expect is_allowed("bo", current => {
    force_review(edit current, "1", "bo", findings: findings)
    force_answers(edit current, "1", [])
  })

  expect not is_allowed("bo", current => current.reviews.remove(("1", "bo")))
  expect is_allowed("bo", current => force_withdrawal(edit current, "1"))
  expect not is_allowed("bo", current => {
    force_review(edit current, "1", "bo", findings: [Finding { weakness: :samples }])
    force_answers(edit current, "1", [])
  })
}

test "a submitted paper's answers are locked" {
  given: List<(Weakness, Stance, Str)> =
    each([(:samples, :fixed, "ann"), (:figures, :fixed, "ann")], [(:samples, :disagree, "ann")], [])

  expect not is_allowed("ann", current => force_answers(edit current, "sent", given))
}

fn report_of(raised: [Weakness]) -> Report {
  findings = raised.map(weakness => Finding { weakness })
  Report { assessment: Assessment { findings }, entered_at: Moment.epoch() }
}

fn force_report(edit current: State, id: Str, by_id: Str) {
  current.reports.put(id, report_of([]))
  force_line(edit current, id, by_id, :report_entered([]))
}

test "only an author enters a report, after submission" {
  expect is_allowed("ann", current => force_report(edit current, "sent", "ann"))
  expect not is_allowed("ann", current => force_report(edit current, "1", "ann"))
  expect not is_allowed(
    "bo",
    Role.leader.rank(),
    current => force_report(edit current, "sent", "bo"),
  )
}

// A start tests the invariants in this way, on rows that another release may have saved.
test "a release doesn't start on a draft that has a report" {
  var rows = State {}
  rows.papers.insert("1", paper_by("ann"))
  rows.reports.insert("1", Report { assessment: Assessment {}, entered_at: Moment.epoch() })
  expect not rules.reports_are_of_submissions(State {}, rows)
  rows.papers.put("1", submitted(paper_by("ann")))
  expect rules.reports_are_of_submissions(State {}, rows)
}

test "a declined request stands until the leader takes that person off the list" {
  rank = Role.leader.rank()
  expect not is_allowed("lena", rank, current => current.requests.put(("1", "flo"), Request {}))
  expect is_allowed("lena", rank, current => current.requests.remove(("1", "flo")))
}

test "only a leader asks for a review, and only the person who was asked declines" {
  expect is_allowed(
    "lena",
    Role.leader.rank(),
    current => current.requests.put(("1", "di"), Request {}),
  )
  expect not is_allowed(each("ann", "di"), current => current.requests.put(("1", "di"), Request {}))

  declined = Request { is_declined: true }
  expect is_allowed("cy", current => current.requests.put(("1", "cy"), declined))
  expect not is_allowed("ann", current => current.requests.put(("1", "cy"), declined))
  expect not is_allowed("ann", current => current.requests.remove(("1", "cy")))
}

fn force_line(edit current: State, id: Str, by_id: Str, event: Event, at: Moment = Moment.epoch()) {
  current.history.put((id, current.history.count_under(id)), HistoryLine { by_id, at, event })
}

test "nothing is submitted, and no report is entered, changed or removed, without a line" {
  expect not is_allowed("ann", current => current.papers.put("1", submitted(paper_by("ann"))))
  expect not is_allowed(
    "ann",
    current => current.reports.put(each("refereed", "sent"), report_of([])),
  )
  expect not is_allowed("ann", current => current.reports.remove("refereed"))
}

// Whether Ann may replace the report of too few samples and unclear figures, and record it so.
fn may_record(raised: List<Weakness>?, event: Event) -> Bool {
  is_allowed("ann", current => {
    current.reports.remove("refereed")
    if raised is some(kinds) { current.reports.put("refereed", report_of(kinds)) }
    force_line(edit current, "refereed", "ann", event)
  })
}

test "a report's line has just the kinds that were added and dropped" {
  expect may_record([:samples, :novelty], :report_changed([:novelty], [:figures]))
  expect not may_record([:samples, :novelty], :report_changed([:novelty], []))
  expect not may_record([:samples, :novelty], :report_changed([:samples, :novelty], [:figures]))
  expect not may_record([:samples, :figures, :novelty], :report_entered([:novelty]))
  expect not may_record([:samples, :figures], :report_changed([], []))
  expect may_record(none, :report_removed([:samples, :figures]))
  expect not may_record(none, :report_removed([:samples]))
  expect not may_record(none, :report_changed([], [:samples, :figures]))
}

test "a line can't be made up, put under another's name, or given another time" {
  moved = Event.readdressed("ann")
  expect is_allowed("lena", current => force_line(edit current, "1", "lena", moved))
  expect not is_allowed("lena", current => force_line(edit current, "1", "ann", moved))
  expect not is_allowed(
    "lena",
    current => force_line(edit current, "1", "lena", moved, at: Moment.epoch() + 1s),
  )
  expect not is_allowed(
    "lena",
    current => force_line(edit current, "1", "lena", :readdressed("cy")),
  )
  expect not is_allowed(
    "ann",
    current => force_line(edit current, each("1", "sent"), "ann", :submitted),
  )
  early = HistoryLine { by_id: "lena", at: Moment.epoch(), event: moved }
  expect not is_allowed("lena", current => current.history.put(("1", -1), early))
}

test "not even a leader changes or removes a line" {
  (rank, id) = (Role.leader.rank(), each("1", "refereed"))
  expect not is_allowed("lena", rank, current => current.history.remove((id, 0)))
  expect not is_allowed("lena", rank, current => {
    _ = current.history.update((id, 0), line => { line.by_id = "ann" })
  })
}
