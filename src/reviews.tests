import calls { ExportCall }
import tasks
import test_tabs { BrowserTab, css }
import server/scenarios { TestClient, anonymous, becomes_true, wait }
import ../share/assessment { Finding, Line }
import ../share/weaknesses { Weakness }
import ./account { leader }
import ./invitations { invited }
import ./main { play }
import ./papers { add_paper, delete_draft, seen_by, set_authors, setting_authors, submit_paper }
import ./races { race }

with scenarios

pub fn ticking(ticks: [Weakness], remarks: Str = "") -> Checklist {
  Assessment { findings: ticks.map(weakness => Finding { weakness }), remarks }.to_checklist()
}

// The call that saves someone's first review of a paper.
pub fn saving(id: Str, ticks: [Weakness], remarks: Str = "") -> ExportCall<Checklist> {
  Server.reviews.save(id, Edit.of(ticking([]), ticking(ticks, remarks: remarks)))
}

pub fn write_review(reviewer: TestClient, id: Str, ticks: [Weakness], remarks: Str = "") {
  was = reviewer.send(Server.reviews.mine(id)).checklist
  _ = reviewer.send(Server.reviews.save(id, Edit.of(was, ticking(ticks, remarks: remarks))))
}

// The call that changes the note at one of someone's ticks.
pub fn noting(reviewer: TestClient, id: Str, kind: Weakness, note: Str) -> ExportCall<Checklist> {
  was = reviewer.send(Server.reviews.mine(id)).checklist
  var now = copy was
  now.lines[Int(kind)].note = note
  Server.reviews.save(id, Edit.of(was, now))
}

pub fn withdraw_review(reviewer: TestClient, id: Str) {
  reviewer.send(
    Server.reviews.withdraw(id, Seen.of(reviewer.send(Server.reviews.mine(id)).checklist))
  )
}

// The names of those whose reviews a member can read.
fn readable_by(member: TestClient, id: Str) -> List<Text> {
  all = member.send(Server.reviews.of_paper(id))
  all.filter(it => it.assessment is not none).map(it => it.reviewer.name)
}

test "no author can review their paper, even a leader, or after being taken off it" {
  play(() => {
    (ann, bo, lena) = (invited("Ann"), invited("Bo"), leader())
    id = add_paper(ann, "Tin", co_authors: [bo, lena])
    for author in [ann, bo, lena] {
      expect write_review(author, id, [:samples]) fails e
        and e.message == "You can't review your own paper."
    }

    set_authors(bo, id, [ann])
    expect write_review(bo, id, [:samples]) fails e and e.message.contains("you were an author")
    expect anonymous().send(saving(id, [:samples])) fails e and e.kind is :signed_out
  })
}

test "a reviewer can only become an author once they've withdrawn their review" {
  play(() => {
    (ann, bo) = (invited("Ann"), invited("Bo"))
    id = add_paper(ann, "Tin")
    write_review(bo, id, [:samples])
    expect set_authors(ann, id, [ann, bo]) fails e and e.message.starts_with("Bo has reviewed")
    withdraw_review(bo, id)
    set_authors(ann, id, [ann, bo])
  })
}

test "submission locks the reviews, and shows them to everyone" {
  play(() => {
    (ann, bo, cy, lena) = (invited("Ann"), invited("Bo"), invited("Cy"), leader())
    id = add_paper(ann, "Tin")
    write_review(cy, id, [:figures])
    write_review(bo, id, [:samples])
    expect readable_by(ann, id) == ["Bo", "Cy"] and readable_by(bo, id) == ["Bo"]
    expect readable_by(lena, id).is_empty()

    submit_paper(ann, id)
    expect write_review(bo, id, [:stability]) fails e and e.message.contains("are locked")
    expect write_review(lena, id, [:stability]) fails e and e.message.contains("are locked")
    expect withdraw_review(bo, id) fails e and e.message.contains("are locked")
    expect readable_by(lena, id) == ["Bo", "Cy"]
    expect bo.send(Server.reviews.mine(id)).checklist == ticking([:samples])
  })
}

test "a review that races the submission either stops it or is refused" {
  play(() => {
    (ann, bo) = (invited("Ann"), invited("Bo"))
    id = add_paper(ann, "Tin")
    submitting = Server.papers.submit(seen_by(ann, id))
    (is_submitted, is_reviewed) =
      race(() => ann.post_call(submitting), () => bo.post_call(saving(id, [:samples])))
    paper = ann.send(Server.papers.one(id))
    if is_submitted {
      expect not is_reviewed and paper.stage is :submitted and paper.heading.review_count == 0
    } else {
      expect is_reviewed and paper.stage is :draft and paper.heading.review_count == 1
    }
  })
}

test "a change of ticks that races the submission is kept just if its reviewer is told so" {
  play(() => {
    (ann, bo) = (invited("Ann"), invited("Bo"))
    id = add_paper(ann, "Tin")
    write_review(bo, id, [:samples])
    submitting = Server.papers.submit(seen_by(ann, id))
    changing = Server.reviews.save(id, Edit.of(ticking([:samples]), ticking([:figures])))
    (is_submitted, is_changed) = race(() => ann.post_call(submitting), () => bo.post_call(changing))
    locked = bo.send(Server.reviews.mine(id)).checklist
    if is_changed {
      expect is_submitted and locked == ticking([:figures])
    } else {
      expect is_submitted and locked == ticking([:samples])
    }
  })
}

test "someone who is made an author as they save a review ends up as just one of the two" {
  play(() => {
    (ann, bo) = (invited("Ann"), invited("Bo"))
    id = add_paper(ann, "Tin")
    adding = setting_authors(ann, id, [ann, bo])
    (is_author, is_reviewer) =
      race(() => ann.post_call(adding), () => bo.post_call(saving(id, [:samples])))
    paper = ann.send(Server.papers.one(id))
    if is_author {
      expect not is_reviewer and paper.authors.size == 2 and paper.heading.review_count == 0
    } else {
      expect is_reviewer and paper.authors.size == 1 and paper.heading.review_count == 1
    }
  })
}

test "colleagues who save at the same moment all keep their reviews" {
  play(() => {
    (ann, others) = (invited("Ann"), ["Bo", "Cy", "Di"].map(name => invited(name)))
    id = add_paper(ann, "Tin")

    // As in `race`, these add to the orders that are tried.
    delays = [each(0ms, 1ms), each(0ms, 1ms), each(0ms, 1ms)]
    replies = simulate(only: [], () => tasks.map_index(3, i => {
      wait(delays[i])
      others[i].post_call(saving(id, [Weakness.all[i]]))
    }))

    expect replies.all(reply => reply.status() == 200)
    saved = ann.send(Server.reviews.of_paper(id)).map(it => it.assessment?.to_checklist())
    expect saved == [ticking([:stability]), ticking([:samples]), ticking([:controls])]
  })
}

test "the lock holds even if the server crashes or its disk fails while a paper is submitted" {
  play(() => {
    (ann, bo) = (invited("Ann"), invited("Bo"))
    id = add_paper(ann, "Tin")
    write_review(bo, id, [:samples])
    submitting = Server.papers.submit(seen_by(ann, id))
    same_call = ann.with_header("idempotency-key", "submission")
    _ = simulate(() => same_call.post_call(submitting))
    same_call.send(submitting)
    expect write_review(bo, id, []) fails e and e.message.contains("are locked")
    expect bo.send(Server.reviews.mine(id)).checklist == ticking([:samples])
  })
}

test "a draft isn't deleted from a screen that hasn't shown its newest review" {
  play(() => {
    (ann, bo) = (invited("Ann"), invited("Bo"))
    id = add_paper(ann, "Tin")
    stale = seen_by(ann, id)
    write_review(bo, id, [:samples])
    expect ann.send(Server.papers.delete(stale)) fails e and e.code == "changed_elsewhere"
    delete_draft(ann, id)
    expect write_review(bo, id, [:samples]) fails e and e.message.contains("may have been deleted")
  })
}

test "a review isn't withdrawn from a screen that hasn't shown its latest ticks" {
  play(() => {
    (ann, bo) = (invited("Ann"), invited("Bo"))
    id = add_paper(ann, "Tin")
    write_review(bo, id, [:samples, :figures])
    expect bo.send(Server.reviews.withdraw(id, Seen.of(ticking([:samples])))) fails e
      and e.code == "changed_elsewhere"
  })
}

test "a weakness is saved once if any of its lines is ticked" (lines: List<Line>) {
  saved = Checklist { lines }.to_assessment()
  for kind in Weakness.all {
    is_ticked = lines.any(line => line.weakness == kind and line.is_ticked)
    expect saved.findings.count(it => it.weakness == kind) == if is_ticked { 1 } else { 0 }
  }

  expect saved.to_checklist().to_assessment() == saved
}

// ## Through the page

// Ticks every kind, each with a note of its own.
pub fn tick_all(tab: BrowserTab, writer: Str) {
  for kind in Weakness.all {
    tab.click(kind.label)
    tab.paste("Note on {kind.label}", note_by(writer, kind))
  }
}

pub fn note_by(writer: Str, kind: Weakness) -> Text { "{writer} on {kind.name}" }

pub fn expect_all_ticked(tab: BrowserTab, writer: Str) {
  for kind in Weakness.all {
    expect tab.is_checked(kind.label) and tab.value("Note on {kind.label}") == note_by(writer, kind)
  }
}

test "all sixteen notes reach the author, each under its kind, and come back in the form"
    with test_tabs {
  play(() => {
    (ann, cy) = (invited("Ann"), invited("Cy"))
    id = add_paper(ann, "Tin")
    tab = cy.open_tab("/papers/{id}/review")
    tick_all(tab, "Cy")
    tab.type("Anything else for the authors", "Start again.")
    tab.click("Save review")

    authors = ann.open_tab("/papers/{id}")
    expect authors.texts(css(".points h3, .points p"))
      == Weakness.all.flat_map(kind => [Text(kind.label), note_by("Cy", kind)])
    expect authors.texts(css(".remarks p")) == ["Start again."]

    again = cy.open_tab("/papers/{id}/review")
    expect_all_ticked(again, "Cy")
    expect again.value("Anything else for the authors") == "Start again."
  })
}

test "a colleague ticks weaknesses, and the author sees the most ticked first" with test_tabs {
  play(() => {
    (ann, bo, cy) = (invited("Ann"), invited("Bo"), invited("Cy"))
    id = add_paper(ann, "Tin")
    write_review(cy, id, [:figures])
    tab = bo.open_tab("/papers/{id}")
    tab.click("Review this paper")
    tab.click("Too few samples")
    tab.type("Note on Too few samples", "Three cells")
    tab.click("Unclear figures")
    tab.type("Anything else for the authors", "Nice work")
    expect tab.is_visible("2 weaknesses ticked")
    tab.click("Save review")
    expect tab.texts(css(".reviewers small")) == ["2 ticked", "Sealed"]
    expect tab.has_text(css(".empty"), "1 review is sealed")

    authors = ann.open_tab("/papers/{id}")
    expect authors.texts(css(".points h3")) == ["Unclear figures", "Too few samples"]
    expect authors.texts(css(".points .name")) == ["Bo", "Cy", "Bo"]
    expect authors.texts(css(".comment p")) == ["Three cells", "Nice work"]
    expect not authors.is_visible("Review this paper")
  })
}

test "a leader who is an author just long enough to read a review leaves a trace" with test_tabs {
  play(() => {
    (ann, bo, lena) = (invited("Ann"), invited("Bo"), leader())
    id = add_paper(ann, "Tin")
    write_review(bo, id, [:samples])
    set_authors(lena, id, [ann, lena])
    expect readable_by(lena, id) == ["Bo"]
    set_authors(lena, id, [ann])
    tab = bo.open_tab("/papers/{id}")
    expect tab.texts(css(".facts dt")) == ["Journal", "Former authors"]
    expect tab.texts(css(".facts dd")) == ["Not chosen yet", "Group leader"]
  })
}

test "a reviewer who goes back to the paper's abstract still has their ticks" with test_tabs {
  play(() => {
    (ann, bo) = (invited("Ann"), invited("Bo"))
    tab = bo.open_tab("/papers/{add_paper(ann, "Tin")}/review")
    tab.click("Too few samples")
    tab.click("Tin")
    tab.click("Review this paper")
    expect tab.is_checked("Too few samples")
  })
}

test "a note that's too long stays in sight when its box is unticked" with test_tabs {
  play(() => {
    (ann, bo) = (invited("Ann"), invited("Bo"))
    tab = bo.open_tab("/papers/{add_paper(ann, "Tin")}/review")
    tab.click("Too few samples")
    tab.type("Note on Too few samples", "x".repeat(1_001))
    tab.click("Too few samples")
    tab.click("Save review")
    expect tab.texts(css(".line .field-error")) == ["Keep a note to 1,000 characters."]
    tab.type("Note on Too few samples", "")
    tab.click("Save review")
    expect tab.texts(css(".reviewers small")) == ["0 ticked"]
  })
}

test "a reviewer changes their review, and then withdraws it" with test_tabs {
  play(() => {
    (ann, bo) = (invited("Ann"), invited("Bo"))
    id = add_paper(ann, "Tin")
    write_review(bo, id, [:figures, :samples])
    tab = bo.open_tab("/papers/{id}")
    tab.click("Change your review")
    tab.click("Too few samples")
    tab.click("Save review")
    expect tab.texts(css(".points h3")) == ["Unclear figures"]
    tab.click("Change your review")
    tab.click("Withdraw")
    tab.click("Withdraw it")
    expect tab.is_visible("There are no practice reviews.")
  })
}

test "a review that's overtaken by the submission is refused, and its notes stay" with test_tabs {
  play(() => {
    (ann, bo) = (invited("Ann"), invited("Bo"))
    id = add_paper(ann, "Tin")
    tab = bo.open_tab("/papers/{id}/review")
    tab.type("Anything else for the authors", "Wait!")
    tab.set_network(:late_request(2s))
    tab.click("Save review")
    submit_paper(ann, id)
    wait(10s)
    expect tab.has_text(css(".alert.warning"), "its practice reviews are locked")
    expect tab.value("Anything else for the authors") == "Wait!"
    expect not tab.is_visible("Save review") and readable_by(ann, id).is_empty()
  })
}

test "a review whose reply is lost is saved, and its reviewer is told so" with test_tabs {
  play(() => {
    (ann, bo) = (invited("Ann"), invited("Bo"))
    id = add_paper(ann, "Tin")
    tab = bo.open_tab("/papers/{id}/review")
    tab.click("Too few samples")
    tab.set_network(:lost_reply(1))
    tab.click("Save review")
    expect becomes_true(45s, () => tab.is_visible("Your review has been saved."))
    expect bo.send(Server.reviews.mine(id)).checklist == ticking([:samples])
  })
}
