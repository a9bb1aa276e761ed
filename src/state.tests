// These tests break each rule in `State.rules` and `State.invariants` on purpose, in the same order
// and under the rule's name. The mutations never do, so nothing else would notice if a rule were
// weakened or removed. Each test builds the few rows that it starts from.
import ../share/answer { Answer, Stance }
import ../share/assessment { Finding }

// Returns whether the rules let this person make this edit. Lena and Max are the leaders.
fn State.allows(self, user_id: Str, make_edit: fn(edit State)) -> Bool {
  @allows_as(user_id, if user_id is "lena" | "max" { :leader } else { :member }, make_edit)
}

fn State.allows_as(self, user_id: Str, role: Role, make_edit: fn(edit State)) -> Bool {
  var after = copy self, tx = saved_state.fake_tx(user_id, Moment.epoch(), role.rank())
  make_edit(edit after)
  saved_state.run_rules(self, after, edit tx)
  tx.broken_rule is none  // It's an Error, whose text() is the rule's message, or else its name.
}

// ## Building rows
// These check nothing, so they serve both for where a test starts and for the edit that it tries.

// Most tests need just one paper, whose id is "tin".
fn tin_is(paper: Paper) -> State {
  var db = State {}
  db.papers.put("tin", paper)
  db
}

fn draft_by(author_id: Str, formerly: List<Text> = []) -> Paper {
  Paper {
    details: Details { title: "Tin perovskites", author_ids: [author_id] },
    former_author_ids: formerly,
  }
}

fn Paper.submitted(self) -> Paper { Paper { ..self, submitted_at: Moment.epoch() } }

fn Paper.following(self, earlier_id: Str) -> Paper { Paper { ..self, earlier_id } }

fn State.add_author(edit self, paper_id: Str, author_id: Str) {
  was = @papers.get(paper_id) else never
  details = Details { ..was.details, author_ids: was.details.author_ids + [Text(author_id)] }
  @papers.put(paper_id, was.with_details(details))
}

const samples_and_figures: List<Finding> = [
  Finding { weakness: :samples },
  Finding { weakness: :figures },
]

fn State.put_review(
  edit self,
  paper_id: Str,
  reviewer_id: Str,
  findings: List<Finding> = samples_and_figures,
  remarks: Str = "",
) {
  review = Review { assessment: Assessment { findings, remarks } }
  @reviews.put((paper_id, reviewer_id), Private(reviewer_id, review))
}

// Each answer has its kind, its stance and who gave it.
type Given = List<(Weakness, Stance, Str)>

fn State.put_answers(edit self, paper_id: Str, reviewer_id: Str, given: Given) {
  answers = Map.of(given, it => (it.0, Answer { stance: it.1, by_id: it.2 }))
  @answers.put((paper_id, reviewer_id), Private(reviewer_id, Response { answers }))
}

fn State.withdraw_review(edit self, paper_id: Str, reviewer_id: Str) {
  @reviews.remove((paper_id, reviewer_id))
  @answers.remove((paper_id, reviewer_id))
}

fn report_of(raised: [Weakness]) -> Report {
  findings = raised.map(weakness => Finding { weakness })
  Report { assessment: Assessment { findings }, entered_at: Moment.epoch() }
}

fn State.add_line(edit self, paper_id: Str, by_id: Str, event: Event, at: Moment = Moment.epoch()) {
  @history.put((paper_id, @history.count_under(paper_id)), HistoryLine { by_id, at, event })
}

// ## People

// Ann is Tin's author, Ed was one and has left, and Cy is on no paper.
fn ann_ed_and_cy() -> State {
  var db = tin_is(draft_by("ann", formerly: ["ed"]))
  db.people.put("ann", Person { name: "Ann" })
  db.people.put("ed", Person { name: "Ed", has_left: true })
  db.people.put("cy", Person { name: "Cy" })
  db
}

test "only a leader changes someone else's details" {
  (start, cyrus) = (ann_ed_and_cy(), Person { name: "Cyrus" })
  expect start.allows(each("cy", "lena"), db => db.people.put("cy", cyrus))
  expect not start.allows("ann", db => db.people.put("cy", cyrus))
}

test "nobody's row is removed" {
  expect not ann_ed_and_cy().allows("lena", db => db.people.remove("cy"))
}

test "nobody takes the name of an author or a former author" {
  (start, namesake) = (ann_ed_and_cy(), Person { name: each("Ann", " aNN ", "Ed") })
  expect not start.allows("lena", db => db.people.put("max", namesake))
  expect not start.allows("cy", db => db.people.put("cy", namesake))
  expect start.allows("ann", db => db.people.put("ann", Person { name: "ANN" }))

  // The leader whom ADMIN_EMAIL adds makes their own row.
  expect start.allows("max", db => db.people.put("max", namesake))
}

test "nobody else gives an author or a former author another name" {
  (start, id) = (ann_ed_and_cy(), each("ann", "ed"))
  expect not start.allows("lena", db => db.people.put(id, Person { name: "Gus" }))
  expect start.allows(id, db => db.people.put(id, Person { name: "Gus" }))
  expect start.allows("lena", db => db.people.put(id, Person { name: " {id.upper_ascii()}" }))
}

// ## Invitations

const from_max = InvitationLink { sender_id: "max" }
const lapsed = InvitationLink { sender_id: "max", has_lapsed: true }

test "a link is saved under the leader who sends it" {
  var start = State {}
  start.links.put("zed", lapsed)
  invitee_id = each("yan", "zed")
  expect start.allows("max", db => db.links.put(invitee_id, from_max))
  expect not start.allows_as("max", :member, db => db.links.put(invitee_id, from_max))
  expect not start.allows("lena", db => db.links.put(invitee_id, from_max))
}

test "a link that has lapsed lets nobody in" {
  var start = State {}
  start.links.put("yan", from_max)
  start.links.put("zed", lapsed)
  expect start.allows("yan", db => db.links.remove("yan"))
  expect not start.allows("zed", db => db.links.remove("zed"))
}

// ## Papers

test "only its authors or a leader change a paper" {
  start = tin_is(draft_by("ann"))
  expect start.allows("ann", db => db.papers.put("lead", draft_by("ann")))
  expect not start.allows("bo", db => db.papers.put("lead", draft_by("ann")))

  handed_on = draft_by("cy", formerly: ["ann"])
  expect start.allows("lena", db => db.papers.put("tin", handed_on))
  expect not start.allows("bo", db => db.papers.put("tin", handed_on))

  expect start.allows(each("ann", "lena"), db => db.papers.remove("tin"))
  expect not start.allows("bo", db => db.papers.remove("tin"))
}

test "a paper remembers everyone who was its author" {
  expect not tin_is(draft_by("ann")).allows("ann", db => db.papers.put("tin", draft_by("cy")))
  once_eds = tin_is(draft_by("ann", formerly: ["ed"]))
  expect not once_eds.allows("ann", db => db.papers.put("tin", draft_by("ann")))
}

test "only an author submits a paper" {
  user_id = each("ann", "lena")
  is_allowed = tin_is(draft_by("ann")).allows(user_id, db => {
    db.papers.put("tin", draft_by("ann").submitted())
    db.add_line("tin", user_id, :submitted)
  })

  expect is_allowed == (user_id == "ann")
}

test "a submitted paper stays submitted" {
  var start = tin_is(draft_by("ann").submitted())
  if each(false, true) { start.put_review("tin", "bo") }
  expect not start.allows("ann", db => db.papers.put("tin", draft_by("ann")))
  expect not start.allows("ann", db => db.papers.remove("tin"))
  sent_later = Paper { ..draft_by("ann"), submitted_at: Moment.epoch() + 1s }
  expect not start.allows("ann", db => db.papers.put("tin", sent_later))
}

// ## Rounds

test "a paper's earlier round never changes" {
  var start = tin_is(draft_by("ann").submitted())
  start.papers.put("tin 2", draft_by("ann").following("tin"))
  start.papers.put("lead", draft_by("ann").submitted())
  start.papers.put("zinc", draft_by("ann"))
  after_lead = draft_by("ann").following("lead")
  expect not start.allows("ann", db => db.papers.put(each("tin 2", "zinc"), after_lead))
  expect not start.allows("ann", db => db.papers.put("tin 2", draft_by("ann")))
  expect start.allows("ann", db => db.papers.remove("tin 2"))
}

test "only its authors or a leader start a paper's next round" {
  (start, next) = (tin_is(draft_by("ann").submitted()), draft_by("ann").following("tin"))
  expect start.allows(each("ann", "lena"), db => db.papers.put("tin 2", next))
  taken_over = draft_by("cy", formerly: ["ann"]).following("tin")
  expect not start.allows("cy", db => db.papers.put("tin 2", taken_over))
}

test "a next round remembers everyone who had been the paper's author" {
  start = tin_is(draft_by("ann", formerly: ["ed"]).submitted())
  forgetful = each(draft_by("ann"), draft_by("cy", formerly: ["ed"]))
  expect not start.allows("lena", db => db.papers.put("tin 2", forgetful.following("tin")))
  mindful = draft_by("ann", formerly: ["ed"])
  expect start.allows("lena", db => db.papers.put("tin 2", mindful.following("tin")))
}

// Cy was taken off the first round. His review of the second is one that an old release allowed.
fn three_rounds() -> State {
  var db = tin_is(draft_by("ann", formerly: ["cy"]).submitted())
  db.papers.put("tin 2", draft_by("ann").following("tin").submitted())
  db.papers.put("tin 3", draft_by("ann").following("tin 2"))
  db.put_review("tin 2", "cy")
  db.put_review("tin 2", "di")
  db.put_review("tin 3", "ed")
  db
}

test "no author of a round reviews a later one" {
  start = three_rounds()
  expect not start.allows("cy", db => db.put_review("tin 3", "cy"))
  expect start.allows("di", db => db.put_review("tin 3", "di"))
}

test "no reviewer of a round becomes an author of an earlier one" {
  start = three_rounds()
  expect not start.allows("ann", db => db.add_author("tin", each("cy", "di", "ed")))
  expect start.allows("ann", db => db.add_author("tin", "flo"))
  expect start.allows("ann", db => db.add_author("tin 3", "di"))
}

// ## Reviews

test "only its reviewer changes a review" {
  var start = tin_is(draft_by("ann"))
  start.put_review("tin", "bo")
  expect start.allows("bo", db => db.put_review("tin", "bo", remarks: "Fine"))
  expect not start.allows("ann", db => db.put_review("tin", "bo", remarks: "Fine"))
  expect not start.allows("ann", db => db.put_review("tin", "cy"))
  expect not start.allows("ann", db => db.withdraw_review("tin", "bo"))
}

test "a submitted paper's reviews are locked" {
  var start = tin_is(draft_by("ann").submitted())
  start.put_review("tin", "bo")
  expect not start.allows("cy", db => db.put_review("tin", "cy"))
  expect not start.allows("bo", db => db.put_review("tin", "bo", remarks: "Fine"))
  expect not start.allows("bo", db => db.withdraw_review("tin", "bo"))
}

// ## Answers

// Bo has ticked samples and figures, and Ann has answered samples.
fn half_answered(paper: Paper) -> State {
  var db = tin_is(paper)
  db.put_review("tin", "bo")
  db.put_answers("tin", "bo", [(:samples, :fixed, "ann")])
  db
}

// In turn, this person has answered figures too, changed Ann's answer, and cleared it.
fn each_change_by(id: Str) -> Given {
  each([(:samples, :fixed, "ann"), (:figures, :fixed, id)], [(:samples, :disagree, id)], [])
}

test "only a current author answers, and only to a tick as it stands" {
  (start, user_id) = (half_answered(draft_by("ann")), each("ann", "bo", "cy", "lena"))
  given = each_change_by(user_id)
  expect start.allows(user_id, db => db.put_answers("tin", "bo", given)) == (user_id == "ann")

  // One is under another's name, and the other is to a kind that wasn't ticked.
  for answer in [(Weakness.figures, Stance.fixed, "cy"), (:novelty, :fixed, "ann")] {
    expect not start.allows("ann", db => db.put_answers("tin", "bo", [answer]))
  }

  // The reviewer can't drop an answer along with another tick.
  expect not start.allows("bo", db => {
    db.put_review("tin", "bo", findings: [Finding { weakness: :samples }])
    db.put_answers("tin", "bo", [])
  })
}

test "no answer outlasts its tick or that tick's note" {
  start = half_answered(draft_by("ann"))
  findings: List<Finding> =
    each([Finding { weakness: :figures }], [Finding { weakness: :samples, note: "Three cells" }])
  expect not start.allows("bo", db => db.put_review("tin", "bo", findings: findings))
  expect start.allows("bo", db => {
    db.put_review("tin", "bo", findings: findings)
    db.put_answers("tin", "bo", [])
  })

  expect not start.allows("bo", db => db.reviews.remove(("tin", "bo")))
  expect start.allows("bo", db => db.withdraw_review("tin", "bo"))
  expect start.allows("bo", db => db.put_review("tin", "bo", remarks: "Fine"))
}

test "a submitted paper's answers are locked" {
  (start, given) = (half_answered(draft_by("ann").submitted()), each_change_by("ann"))
  expect not start.allows("ann", db => db.put_answers("tin", "bo", given))
}

// ## Reports

fn may_enter_report(user_id: Str, paper: Paper) -> Bool {
  tin_is(paper).allows(user_id, db => {
    db.reports.put("tin", report_of([]))
    db.add_line("tin", user_id, :report_entered([]))
  })
}

test "only an author enters a report, after submission" {
  expect may_enter_report("ann", draft_by("ann").submitted())
  expect not may_enter_report("ann", draft_by("ann"))
  expect not may_enter_report("lena", draft_by("ann").submitted())
}

// ## Requests

const declined = Request { is_declined: true }

test "only a leader asks for a review" {
  var start = tin_is(draft_by("ann"))
  start.requests.put(("tin", "cy"), Request {})
  expect start.allows("lena", db => db.requests.put(("tin", "di"), Request {}))
  expect not start.allows(each("ann", "di"), db => db.requests.put(("tin", "di"), Request {}))

  // All that a member can do is to decline their own.
  expect start.allows("cy", db => db.requests.put(("tin", "cy"), declined))
  expect not start.allows("ann", db => db.requests.put(("tin", "cy"), declined))
  expect not start.allows("ann", db => db.requests.remove(("tin", "cy")))
}

test "someone who has declined is only asked again once they're off the list" {
  var start = tin_is(draft_by("ann"))
  start.requests.put(("tin", "cy"), declined)
  expect not start.allows("lena", db => db.requests.put(("tin", "cy"), Request {}))
  expect start.allows("lena", db => db.requests.remove(("tin", "cy")))
}

// ## Histories

// The referees raised samples and figures, and the history has a line which says so.
fn refereed_tin() -> State {
  var db = tin_is(draft_by("ann").submitted())
  db.reports.put("tin", report_of([:samples, :figures]))
  db.add_line("tin", "ann", :report_entered([:samples, :figures]))
  db
}

// Whether Ann may replace that report, or remove it, and record it so.
fn may_record(raised: List<Weakness>?, event: Event) -> Bool {
  refereed_tin().allows("ann", db => {
    db.reports.remove("tin")
    if raised is some(kinds) { db.reports.put("tin", report_of(kinds)) }
    db.add_line("tin", "ann", event)
  })
}

const readdressed = Event.readdressed("ann")

test "a paper's history has its submission" {
  var start = tin_is(draft_by("ann"))
  start.add_line("tin", "lena", readdressed)
  expect not start.allows("ann", db => db.papers.put("tin", draft_by("ann").submitted()))
  expect start.allows("ann", db => {
    db.papers.put("tin", draft_by("ann").submitted())
    db.add_line("tin", "ann", :submitted)
  })
}

test "a paper's history has every change to its report" {
  start = each(refereed_tin(), tin_is(draft_by("ann").submitted()))
  expect not start.allows("ann", db => db.reports.put("tin", report_of([])))
  expect not refereed_tin().allows("ann", db => db.reports.remove("tin"))

  // The line has just the kinds that were added and dropped.
  expect may_record([:samples, :novelty], :report_changed([:novelty], [:figures]))
  expect not may_record([:samples, :novelty], :report_changed([:novelty], []))
  expect not may_record([:samples, :novelty], :report_changed([:samples, :novelty], [:figures]))
  expect not may_record([:samples, :figures, :novelty], :report_entered([:novelty]))
  expect may_record(none, :report_removed([:samples, :figures]))
  expect not may_record(none, :report_removed([:samples]))
  expect not may_record(none, :report_changed([], [:samples, :figures]))
}

test "a new line of history says what was done, by whom and when" {
  var start = tin_is(each(draft_by("ann"), draft_by("ann").submitted()))
  start.add_line("tin", "lena", readdressed)
  expect start.allows("bo", db => db.add_line("tin", "bo", readdressed))
  expect not start.allows("bo", db => db.add_line("tin", "ann", readdressed))
  expect not start.allows(
    "bo",
    db => db.add_line("tin", "bo", readdressed, at: Moment.epoch() + 1s),
  )
  line = HistoryLine { by_id: "bo", at: Moment.epoch(), event: readdressed }
  expect not start.allows("bo", db => db.history.put(("tin", -1), line))

  // None of these has happened.
  expect not start.allows("bo", db => db.add_line("tin", "bo", :readdressed("cy")))
  expect not start.allows("ann", db => db.add_line("tin", "ann", :submitted))
  expect not may_record([:samples, :figures], :report_changed([], []))
}

test "a line of history never changes, and goes only with its draft" {
  var start = tin_is(each(draft_by("ann"), draft_by("ann").submitted()))
  start.add_line("tin", "lena", readdressed)
  expect not start.allows("lena", db => db.history.remove(("tin", 0)))
  expect not start.allows("lena", db => {
    _ = db.history.update(("tin", 0), line => { line.by_id = "ann" })
  })
}

// ## Invariants

test "nobody reviews their own paper" {
  (start, user_id) = (tin_is(draft_by("ann", formerly: ["ed"])), each("ann", "ed"))
  expect not start.allows(user_id, db => db.put_review("tin", user_id))
  expect start.allows("bo", db => db.put_review("tin", "bo"))
}

test "no reviewer becomes an author" {
  var start = tin_is(draft_by("ann"))
  start.put_review("tin", "bo")
  expect not start.allows("ann", db => db.papers.put("tin", draft_by("bo", formerly: ["ann"])))
}

// No change gets past the rules above to break this. So it's tested as a start tests it, on rows
// that another release may have saved.
test "a paper that has a report has been submitted" {
  var rows = tin_is(draft_by("ann"))
  rows.reports.put("tin", report_of([]))
  expect not rules.reports_are_of_submissions(State {}, rows)
  rows.papers.put("tin", draft_by("ann").submitted())
  expect rules.reports_are_of_submissions(State {}, rows)
}

test "a paper that has a next round has been submitted" {
  next = draft_by("ann").following(each("tin", "no such paper"))
  expect not tin_is(draft_by("ann")).allows("lena", db => db.papers.put("tin 2", next))
}

test "a paper has at most one next round" {
  var start = tin_is(draft_by("ann").submitted())
  start.papers.put("tin 2", draft_by("ann").following("tin"))
  start.papers.put("lead", draft_by("ann").submitted())
  expect not start.allows("lena", db => db.papers.put("new", draft_by("ann").following("tin")))
  expect start.allows("lena", db => db.papers.put("new", draft_by("ann").following("lead")))
}

type Belongings = reviews | answers | requests | history

fn State.delete_tin(edit self, leaving: Belongings? = none) {
  if leaving != :reviews { _ = @reviews.remove_range(:under("tin")) }
  if leaving != :answers { _ = @answers.remove_range(:under("tin")) }
  if leaving != :requests { _ = @requests.remove_range(:under("tin")) }
  if leaving != :history { _ = @history.remove_range(:under("tin")) }
  @papers.remove("tin")
}

test "a deleted draft's reviews, answers, requests and history go with it" {
  var start = State {}
  for id in ["tin", "lead"] {
    start.papers.put(id, draft_by("ann"))
    start.put_review(id, "bo")
    start.put_answers(id, "bo", [(:samples, :fixed, "ann")])
    start.requests.put((id, "cy"), Request {})
    start.requests.put((id, "di"), declined)
    start.add_line(id, "lena", readdressed)
  }

  expect start.allows(each("ann", "lena"), db => db.delete_tin())
  expect not start.allows("bo", db => db.delete_tin())
  expect not start.allows("ann", db => db.delete_tin(leaving: each(Belongings.all)))
}
