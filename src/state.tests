// These tests break each rule in `State.rules` on purpose. The mutations never do, so nothing else
// would notice if a rule were weakened or removed. The same works for a rule that you add.

// Returns whether the rules let `user_id` make this edit, starting from a State in which Ann has
// a draft and a submitted paper, and Bo has reviewed both. Cy has been asked to review the draft,
// and Flo has declined to. Ann has also taken over a draft of Ed's, and submitted one unreviewed.
fn is_allowed(user_id: Str, role: Int = 0, make_edit: fn(edit State)) -> Bool {
  var before = State {}
  before.people.insert("cy", Person { name: "Cy" })
  before.people.insert("ann", Person { name: "Ann" })
  before.people.insert("ed", Person { name: "Ed", has_left: true })
  before.papers.insert("1", paper_by("ann"))
  before.papers.insert("handed on", paper_by("ed").with_details(paper_by("ann").details))
  for id in ["sent", "unreviewed"] { before.papers.insert(id, submitted(paper_by("ann"))) }
  for id in ["1", "sent"] { force_review(edit before, id, "bo") }
  before.requests.insert(("1", "cy"), Request {})
  before.requests.insert(("1", "flo"), Request { is_declined: true })
  var after = copy before, tx = saved_state.fake_tx(user_id, Moment.epoch(), role)
  make_edit(edit after)
  saved_state.run_rules(before, after, edit tx)
  tx.broken_rule is none  // It's an Error, whose text() is the rule's message, or else its name.
}

test "only a leader changes someone else's details" {
  ann = Person { name: "Annie" }
  expect is_allowed("ann", current => current.people.put("ann", ann))
  expect not is_allowed("bo", current => current.people.put("ann", ann))
  expect is_allowed("bo", Role.leader.rank(), current => current.people.put("ann", ann))
}

test "not even a leader removes someone's row" {
  expect not is_allowed("lena", Role.leader.rank(), current => current.people.remove("cy"))
}

test "nobody takes the name of an author or a former author, unless ADMIN_EMAIL adds them" {
  (rank, namesake) = (Role.leader.rank(), Person { name: each("Ann", " aNN ", "Ed") })
  expect not is_allowed("lena", rank, current => current.people.put("new", namesake))
  expect not is_allowed("cy", current => current.people.put("cy", namesake))
  expect is_allowed("new", rank, current => current.people.put("new", namesake))
  expect is_allowed("ann", current => current.people.put("ann", Person { name: "ANN" }))
}

fn paper_by(author_id: Str) -> Paper {
  Paper { details: Details { title: "Tin perovskites", author_ids: [author_id] } }
}

test "only its authors or a leader change a paper" {
  expect is_allowed("ann", current => current.papers.put("2", paper_by("ann")))
  expect not is_allowed("bo", current => current.papers.put("2", paper_by("ann")))

  taken_over = paper_by("ann").with_details(paper_by("cy").details)
  expect not is_allowed("bo", current => current.papers.put("1", taken_over))
  expect is_allowed("bo", Role.leader.rank(), current => current.papers.put("1", taken_over))
}

test "a paper remembers everyone who was its author" {
  expect not is_allowed("ann", current => current.papers.put("1", paper_by("cy")))
  expect not is_allowed("ann", current => current.papers.put("handed on", paper_by("ann")))
}

fn submitted(paper: Paper) -> Paper { Paper { ..paper, submitted_at: Moment.epoch() } }

test "only an author submits a paper" {
  sent = submitted(paper_by("ann"))
  expect is_allowed("ann", current => current.papers.put("1", sent))
  expect not is_allowed("lena", Role.leader.rank(), current => current.papers.put("1", sent))
}

test "a submitted paper stays submitted" {
  expect not is_allowed("ann", current => current.papers.put("sent", paper_by("ann")))
  expect not is_allowed("ann", current => current.papers.remove(each("sent", "unreviewed")))
  sent_later = Paper { ..paper_by("ann"), submitted_at: Moment.epoch() + 1s }
  expect not is_allowed("ann", current => current.papers.put("sent", sent_later))
}

fn delete_draft(edit current: State, keeps_reviews: Bool = false, keeps_requests: Bool = false) {
  if not keeps_reviews { _ = current.reviews.remove_range(:under("1")) }
  if not keeps_requests { _ = current.requests.remove_range(:under("1")) }
  current.papers.remove("1")
}

test "a draft is deleted by an author, and its reviews and requests go with it" {
  expect is_allowed("ann", current => delete_draft(edit current))
  expect not is_allowed("bo", current => delete_draft(edit current))
  expect not is_allowed("ann", current => delete_draft(edit current, keeps_reviews: true))
  expect not is_allowed("ann", current => delete_draft(edit current, keeps_requests: true))
}

fn force_review(edit current: State, paper_id: Str, reviewer_id: Str, remarks: Str = "") {
  current.reviews.put((paper_id, reviewer_id), Private(reviewer_id, Review {
    assessment: Assessment { remarks },
  }))
}

test "only its reviewer changes a review" {
  expect is_allowed("bo", current => force_review(edit current, "1", "bo", remarks: "Fine"))
  expect not is_allowed("ann", current => force_review(edit current, "1", "bo", remarks: "Fine"))
  expect not is_allowed("ann", current => force_review(edit current, "1", "cy"))
  expect not is_allowed("ann", current => current.reviews.remove(("1", "bo")))
}

test "a submitted paper's reviews are locked" {
  expect not is_allowed("cy", current => force_review(edit current, "sent", "cy"))
  expect not is_allowed("bo", current => force_review(edit current, "sent", "bo", remarks: "Fine"))
  expect not is_allowed("bo", current => current.reviews.remove(("sent", "bo")))
}

test "nobody reviews their own paper, or becomes an author of one that they've reviewed" {
  expect not is_allowed("ann", current => force_review(edit current, "1", "ann"))
  expect not is_allowed("ed", current => force_review(edit current, "handed on", "ed"))
  expect is_allowed("bo", current => force_review(edit current, "handed on", "bo"))
  handed_on = paper_by("ann").with_details(paper_by("bo").details)
  expect not is_allowed("ann", current => current.papers.put("1", handed_on))
}

test "only an author enters a report, after submission" {
  report = Report { assessment: Assessment {}, entered_at: Moment.epoch() }
  expect is_allowed("ann", current => current.reports.put("sent", report))
  expect not is_allowed("ann", current => current.reports.put("1", report))
  expect not is_allowed("bo", Role.leader.rank(), current => current.reports.put("sent", report))
}

// A start tests the invariants in this way, on rows that another release may have saved.
test "a release doesn't start on a draft that has a report" {
  var rows = State {}
  rows.papers.insert("1", paper_by("ann"))
  rows.reports.insert("1", Report { assessment: Assessment {}, entered_at: Moment.epoch() })
  expect not rules.reports_are_of_submissions(State {}, rows)
  rows.papers.put("1", submitted(paper_by("ann")))
  expect rules.reports_are_of_submissions(State {}, rows)
}

test "a refusal stands until the leader takes that person off the list" {
  rank = Role.leader.rank()
  expect not is_allowed("lena", rank, current => current.requests.put(("1", "flo"), Request {}))
  expect is_allowed("lena", rank, current => current.requests.remove(("1", "flo")))
}

test "only a leader asks for a review, and only the person who was asked declines" {
  expect is_allowed(
    "lena",
    Role.leader.rank(),
    current => current.requests.put(("1", "di"), Request {}),
  )
  expect not is_allowed(each("ann", "di"), current => current.requests.put(("1", "di"), Request {}))

  declined = Request { is_declined: true }
  expect is_allowed("cy", current => current.requests.put(("1", "cy"), declined))
  expect not is_allowed("ann", current => current.requests.put(("1", "cy"), declined))
  expect not is_allowed("ann", current => current.requests.remove(("1", "cy")))
}
