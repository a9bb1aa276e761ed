import calls { Edit, ExportCall }
import test_tabs { BrowserTab, css, role }
import server/scenarios { TestClient, anonymous, checkpoint, wait }
import ./account { id_of, leader }
import ./invitations { invited }
import ./main { play }
import ./papers { add_paper, seen_by, set_authors, submit_paper }
import ./races { race }
import ./reviews { noting, withdraw_review, write_review }
import ./paper_history
import ./people

with scenarios

// Tin is a draft by Ann and Bo. Cy has ticked stability, samples and figures, and Di samples.
pub data Tin { id: Text, ann: TestClient, bo: TestClient, cy: TestClient, di: TestClient }

pub fn reviewed_tin() -> Tin {
  (ann, bo, cy, di) = (invited("Ann"), invited("Bo"), invited("Cy"), invited("Di"))
  id = add_paper(ann, "Tin", co_authors: [bo])
  write_review(cy, id, [:stability, :samples, :figures])
  write_review(di, id, [:samples])
  Tin { id, ann, bo, cy, di }
}

// The tick as a member is shown it. If they aren't, it's their guess that it has no note or answer.
pub fn tick_seen_by(member: TestClient, id: Str, reviewer: Str, kind: Weakness) -> Seen<Tick> {
  review = member.send(Server.reviews.of_paper(id)).first_where(it => it.reviewer.name == reviewer)
  Seen.of(Tick {
    paper_id: id,
    reviewer_id: review?.reviewer.id else "",
    finding: review?.assessment?.finding(kind) else Finding { weakness: kind },
    answer: review?.answers.first_where(it => it.weakness == kind)?.answer,
  })
}

pub fn answering(
  author: TestClient,
  id: Str,
  reviewer: Str,
  kind: Weakness,
  stance: Stance,
  note: Str = "",
) -> ExportCall<()> {
  Server.answers.give(tick_seen_by(author, id, reviewer, kind), stance, note)
}

pub fn give_answer(
  author: TestClient,
  id: Str,
  reviewer: Str,
  kind: Weakness,
  stance: Stance,
  note: Str = "",
) {
  author.send(answering(author, id, reviewer, kind, stance, note: note))
}

pub fn clear_answer(author: TestClient, id: Str, reviewer: Str, kind: Weakness) {
  author.send(Server.answers.clear(tick_seen_by(author, id, reviewer, kind)))
}

// Each answer that a member can read, as in "Cy samples: fixed by Ann, Added 24 cells".
pub fn answers_for(member: TestClient, id: Str) -> List<Text> {
  member.send(Server.reviews.of_paper(id)).flat_map(review => review.answers.map(it => {
    note = if it.answer.note == "" { "" } else { ", {it.answer.note}" }
    "{review.reviewer.name} {it.weakness.name}: {it.answer.stance.name} by {it.by_name}{note}"
  }))
}

test "any author gives, changes and clears an answer, and each tick has its own" {
  play(() => {
    Tin { id, ann, bo, .. } = reviewed_tin()
    since = checkpoint()
    give_answer(ann, id, "Cy", :samples, :fixed, note: "Added 24 cells")
    expect answers_for(bo, id) == ["Cy samples: fixed by Ann, Added 24 cells"]
    give_answer(ann, id, "Di", :samples, :wont_fix)
    give_answer(bo, id, "Cy", :samples, :disagree)
    expect answers_for(ann, id) == ["Cy samples: disagree by Bo", "Di samples: wont_fix by Ann"]
    clear_answer(bo, id, "Cy", :samples)
    expect answers_for(ann, id) == ["Di samples: wont_fix by Ann"]

    wait(1m)
    expect since.outgoing_calls("MAIL").is_empty()
    expect ann.send(Server.paper_history.of_paper(id)).is_empty()
  })
}

test "an answer is refused from anyone but an author, or to a tick that isn't there" {
  play(() => {
    Tin { id, ann, cy, .. } = reviewed_tin()
    call = answering(ann, id, "Cy", :samples, :fixed)
    for other in [cy, leader()] {
      expect other.send(call) fails e and e.message.starts_with("Only its authors can answer")
    }

    expect anonymous().send(call) fails e and e.kind is :signed_out
    expect give_answer(ann, id, "Di", :figures, :fixed) fails e and e.kind is :invalid
    expect give_answer(ann, id, "Bo", :samples, :fixed) fails e and e.kind is :invalid
    expect answers_for(ann, id).is_empty()
  })
}

test "an answer's note has up to 1,000 characters" {
  play(() => {
    Tin { id, ann, .. } = reviewed_tin()
    longest = answering(ann, id, "Cy", :samples, :fixed, note: "é".repeat(999) + "!")
    expect ann.post(longest.path, longest.body.replace("!", "!!")).status() == 400
    expect answers_for(ann, id).is_empty()
    expect ann.post(longest.path, longest.body).status() == 200
  })
}

test "only the authors and its reviewer read an answer until submission, and it outlasts its giver" {
  play(() => {
    Tin { id, ann, bo, cy, di } = reviewed_tin()
    lena = leader()
    answered: List<Text> = ["Cy samples: fixed by Ann"]
    give_answer(ann, id, "Cy", :samples, :fixed)
    for member in [ann, bo, cy] { expect answers_for(member, id) == answered }
    for member in [di, lena] { expect answers_for(member, id).is_empty() }

    seen = tick_seen_by(ann, id, "Cy", :samples)
    set_authors(bo, id, [bo])
    expect answers_for(ann, id).is_empty() and answers_for(bo, id) == answered
    expect ann.send(Server.answers.give(seen, :disagree, "")) fails e and e.kind is :forbidden
    expect ann.send(Server.answers.clear(seen)) fails e and e.kind is :forbidden

    submit_paper(bo, id)
    for member in [ann, bo, cy, di, lena] { expect answers_for(member, id) == answered }
    lena.send(Server.people.set_has_left(id_of(ann), true))
    expect answers_for(di, id) == answered
  })
}

test "an answer goes for good with its tick or its note, and other edits keep it" {
  play(() => {
    Tin { id, ann, cy, .. } = reviewed_tin()
    ticks: List<Weakness> = [:stability, :samples, :controls, :figures]
    for kind in ticks.filter(it => it != :controls) { give_answer(ann, id, "Cy", kind, :fixed) }
    give_answer(ann, id, "Di", :samples, :disagree)
    all_four = answers_for(ann, id)
    write_review(cy, id, ticks, remarks: "Nearly there")
    expect all_four.size == 4 and answers_for(ann, id) == all_four

    was = cy.send(Server.reviews.mine(id)).checklist
    var reopened = copy was
    reopened.lines[Int(Weakness.samples)].note = "Still too few"
    reopened.lines[Int(Weakness.figures)].is_ticked = false
    for change in [Edit.of(was, reopened), Edit.of(reopened, was)] {
      _ = cy.send(Server.reviews.save(id, change))
      expect answers_for(ann, id) == ["Cy stability: fixed by Ann", "Di samples: disagree by Ann"]
    }

    withdraw_review(cy, id)
    write_review(cy, id, ticks, remarks: "Nearly there")
    expect answers_for(ann, id) == ["Di samples: disagree by Ann"]
  })
}

test "an answer from a screen that's behind is refused just if its own tick has changed" {
  play(() => {
    Tin { id, ann, bo, cy, .. } = reviewed_tin()
    stale = ["Cy", "Di"].map(reviewer => tick_seen_by(ann, id, reviewer, :samples))
    figures = answering(ann, id, "Cy", :figures, :fixed)
    _ = cy.send(noting(cy, id, :samples, "Three cells"))
    give_answer(bo, id, "Di", :samples, :wont_fix)
    for seen in stale {
      expect ann.send(Server.answers.give(seen, :fixed, "")) fails e
        and e.code == "changed_elsewhere"
      expect ann.send(Server.answers.clear(seen)) fails e and e.code == "changed_elsewhere"
    }

    ann.send(figures)
    expect answers_for(ann, id) == ["Cy figures: fixed by Ann", "Di samples: wont_fix by Bo"]
  })
}

test "submission locks the answers" {
  play(() => {
    Tin { id, ann, .. } = reviewed_tin()
    give_answer(ann, id, "Cy", :samples, :fixed)
    submit_paper(ann, id)
    for reviewer in ["Cy", "Di"] {
      expect give_answer(ann, id, reviewer, :samples, :disagree) fails e
        and e.message.contains("answers are locked")
    }

    expect clear_answer(ann, id, "Cy", :samples) fails e
      and e.message.contains("answers are locked")
    expect answers_for(ann, id) == ["Cy samples: fixed by Ann"]
  })
}

test "a leader deletes a draft that has answers, and isn't stopped by a new one" {
  play(() => {
    (tin, lena) = (reviewed_tin(), leader())
    seen = seen_by(lena, tin.id)
    give_answer(tin.ann, tin.id, "Cy", :samples, :fixed)
    lena.send(Server.papers.delete(seen))
    expect answers_for(tin.cy, tin.id) fails e and e.kind is :not_found
  })
}

test "of two authors who answer at once, both are heard unless it's the same tick" {
  play(() => {
    Tin { id, ann, bo, .. } = reviewed_tin()
    kind = each(Weakness.samples, Weakness.figures)
    (anns, bos) =
      (answering(ann, id, "Cy", :samples, :fixed), answering(bo, id, "Cy", kind, :disagree))
    heard = race(() => ann.post_call(anns), () => bo.post_call(bos))
    saved = answers_for(ann, id)
    if kind is :figures {
      expect heard == (true, true)
        and saved == ["Cy samples: fixed by Ann", "Cy figures: disagree by Bo"]
    } else if heard.0 {
      expect not heard.1 and saved == ["Cy samples: fixed by Ann"]
    } else {
      expect heard.1 and saved == ["Cy samples: disagree by Bo"]
    }
  })
}

test "an answer that races the submission is kept just if its author is told so" {
  play(() => {
    Tin { id, ann, bo, .. } = reviewed_tin()
    (submitting, call) =
      (Server.papers.submit(seen_by(ann, id)), answering(bo, id, "Cy", :samples, :fixed))
    (is_submitted, is_answered) = race(() => ann.post_call(submitting), () => bo.post_call(call))
    expect is_submitted and answers_for(ann, id).size == if is_answered { 1 } else { 0 }
  })
}

test "an answer that races a new note is never left beside it" {
  play(() => {
    Tin { id, ann, cy, .. } = reviewed_tin()
    (reopening, call) =
      (noting(cy, id, :samples, "Three cells"), answering(ann, id, "Cy", :samples, :fixed))
    (is_reopened, _) = race(() => cy.post_call(reopening), () => ann.post_call(call))
    expect is_reopened and answers_for(ann, id).is_empty()
  })
}

// ## Through the page

const cys_samples = "Cy's tick of Too few samples"

fn begin_answer(tab: BrowserTab, button: Str, stance: Stance, note: Str) {
  tab.click(button)
  tab.click(role(:radio, stance.label))
  tab.paste("Note (optional)", note)
}

fn answers_on(tab: BrowserTab) -> List<Text> {
  tab.texts(css(".answer b, .answer small, .answer .prose"))
}

test "the authors answer, change and clear on the draft's page, and see what's left"
    with test_tabs {
  play(() => {
    Tin { id, ann, bo, cy, di } = reviewed_tin()
    tab = ann.open_tab("/papers/{id}")
    expect tab.is_visible("4 ticks are unanswered") and tab.count(css(".unanswered")) == 4
    begin_answer(tab, "Answer {cys_samples}", :fixed, "Added 24 cells")
    tab.click("Save answer")
    expect tab.is_visible("3 ticks are unanswered")
    expect tab.texts(css(".unanswered .name")) == ["Di", "Cy", "Cy"]
    for member in [bo, cy] {
      expect answers_on(member.open_tab("/papers/{id}"))
        == ["Fixed", "Answered by Ann", "Added 24 cells"]
    }

    for member in [cy, di, leader()] {
      others = member.open_tab("/papers/{id}")
      expect others.count(css(".tick button")) == 0 and not others.screen().contains("nanswered")
    }

    bos = bo.open_tab("/papers/{id}")
    bos.click("Change the answer to {cys_samples}")
    expect bos.is_checked(role(:radio, "Fixed"))
      and bos.value("Note (optional)") == "Added 24 cells"
    bos.click(role(:radio, "Disagree"))
    bos.click("Save answer")
    expect answers_on(bos) == ["Disagree", "Answered by Bo", "Added 24 cells"]
    bos.click("Change the answer to {cys_samples}")
    bos.click("Clear answer")
    expect answers_on(bos).is_empty() and bos.is_visible("4 ticks are unanswered")
  })
}

test "after submission every member reads each answer at its tick, and none can be changed"
    with test_tabs {
  play(() => {
    Tin { id, ann, di, .. } = reviewed_tin()
    give_answer(ann, id, "Cy", :figures, :wont_fix, note: "No room")
    submit_paper(ann, id)
    for member in [ann, di] {
      tab = member.open_tab("/papers/{id}")
      expect answers_on(tab) == ["Won't fix", "Answered by Ann", "No room"]
      expect tab.texts(css("li:has(.answer) h3")) == ["Unclear figures"]
      expect tab.count(css(".tick button")) == 0 and not tab.screen().contains("nanswered")
    }
  })
}

test "the review form shows each answer at its tick, and warns before it's dropped" with test_tabs {
  play(() => {
    Tin { id, ann, cy, di, .. } = reviewed_tin()
    give_answer(ann, id, "Cy", :samples, :fixed, note: "Added 24 cells")
    give_answer(ann, id, "Cy", :figures, :disagree)
    expect answers_on(di.open_tab("/papers/{id}/review")).is_empty()
    tab = cy.open_tab("/papers/{id}/review")
    expect tab.texts(css(".line:has(.answer) label b")) == ["Too few samples", "Unclear figures"]
    expect answers_on(tab)
      == ["Fixed", "Answered by Ann", "Added 24 cells", "Disagree", "Answered by Ann"]

    (warnings, dropping) =
      (css(".answer-at-tick > small"), "Saving will drop this answer for good.")
    standing = "Unticking this or changing its note drops the answer for good."
    expect tab.texts(warnings) == [standing, standing]
    tab.click("Unclear figures")
    expect tab.texts(warnings) == [standing, dropping]
    tab.click("Unclear figures")
    tab.type("Note on Too few samples", "Still too few")
    expect tab.texts(warnings) == [dropping, standing]
    tab.click("Save review")
    expect answers_on(tab) == ["Disagree", "Answered by Ann"]
    tab.click("Change your review")
    tab.click("Withdraw")
    expect tab.has_text(css("dialog"), "and so are any answers")
  })
}

test "the confirmation says how many ticks are unanswered, if any, and they don't stop it"
    with test_tabs {
  play(() => {
    Tin { id, ann, .. } = reviewed_tin()
    for kind in [Weakness.stability, :samples, :figures] {
      give_answer(ann, id, "Cy", kind, :fixed)
    }

    is_one_left = each(true, false)
    if not is_one_left { give_answer(ann, id, "Di", :samples, :disagree) }
    tab = ann.open_tab("/papers/{id}")
    tab.click("Mark as submitted")
    expect tab.has_text(css("dialog"), "1 tick is unanswered.") == is_one_left
    expect tab.screen().contains("nanswered") == is_one_left
    tab.click("Submit and lock")
    expect tab.is_visible("Submitted Mar 1, 2027")
  })
}

test "an answer needs a choice and a note that fits, and what was typed stays" with test_tabs {
  play(() => {
    Tin { id, ann, .. } = reviewed_tin()
    tab = ann.open_tab("/papers/{id}")
    tab.click("Answer {cys_samples}")
    tab.paste("Note (optional)", "é".repeat(1_001))
    tab.click("Save answer")
    expect tab.count(css(".field-error")) == 2
      and tab.is_visible("Keep a note to 1,000 characters.")
    expect tab.value("Note (optional)").char_count() == 1_001 and answers_for(ann, id).is_empty()
  })
}

// The change either reaches her screen as she types, or comes while her answer is on its way.
fn save_across(tab: BrowserTab, change: fn()) {
  if each(true, false) {
    change()
    wait(5s)
    if tab.is_visible("Save answer") { tab.click("Save answer") }
  } else {
    tab.set_network(:late_request(2s))
    tab.click("Save answer")
    change()
    wait(10s)
    tab.set_network(:ok)
  }
}

test "an answer that's overtaken by a new note or answer is refused, and can be sent again"
    with test_tabs {
  play(() => {
    Tin { id, ann, bo, cy, .. } = reviewed_tin()
    (tab, is_renoted) = (ann.open_tab("/papers/{id}"), each(true, false))
    begin_answer(tab, "Answer {cys_samples}", :fixed, "Added 24 cells")
    save_across(tab, () => if is_renoted {
      _ = cy.send(noting(cy, id, :samples, "Three batches"))
    } else {
      give_answer(bo, id, "Cy", :samples, :disagree, note: "Three batches")
    })

    expect not answers_for(ann, id).any(it => it.contains("by Ann"))
    expect tab.is_visible("Three batches") and tab.has_text(css(".form-error"), "changed")
    expect tab.is_checked(role(:radio, "Fixed"))
      and tab.value("Note (optional)") == "Added 24 cells"
    wait(1s)
    tab.click("Save answer")
    expect answers_for(ann, id) == ["Cy samples: fixed by Ann, Added 24 cells"]
  })
}

test "what an author typed is quoted if they can no longer answer that tick" with test_tabs {
  play(() => {
    Tin { id, ann, bo, cy, .. } = reviewed_tin()
    (tab, cause) =
      (ann.open_tab("/papers/{id}"), each("unticked", "withdrawn", "submitted", "taken off"))
    begin_answer(tab, "Answer {cys_samples}", :fixed, "Added 24 cells")
    save_across(tab, () => match cause {
      "unticked" => write_review(cy, id, [:figures])
      "withdrawn" => withdraw_review(cy, id)
      "submitted" => submit_paper(bo, id)
      else => set_authors(bo, id, [bo])
    })

    expect answers_for(bo, id).is_empty() and tab.screen().contains("Added 24 cells")
  })
}

test "the unanswered among forty ticks can be shown alone, and answered by keyboard on a phone"
    with test_tabs {
  set_time_limit(2m)
  play(() => {
    Tin { id, ann, bo, cy, di } = reviewed_tin()
    for reviewer in [cy, di] { write_review(reviewer, id, Weakness.all) }
    write_review(leader(), id, Weakness.all[..8])
    for kind in Weakness.all {
      if kind is not :scale {
        give_answer(bo, id, "Cy", kind, :fixed, note: "x".repeat(200))
      }

      if kind is not :figures { give_answer(bo, id, "Di", kind, :wont_fix) }
      if Int(kind) < 8 { give_answer(bo, id, "Group leader", kind, :disagree) }
    }

    tab = ann.open_tab("/papers/{id}")
    tab.resize(360, 740)
    expect tab.texts(css(".tick .name")).size == 40 and not tab.overflows_horizontally(css("html"))
    tab.press_in("Only the unanswered", "space")
    expect tab.texts(css(".points h3, .tick .name"))
      == ["Scale-up not addressed", "Cy", "Unclear figures", "Di"]

    for keys in ["tab enter space tab tab enter", "tab enter down tab tab"] {
      wait(1s)
      for key in keys.words() { tab.press(key) }
    }

    expect tab.is_visible("1 tick is unanswered") and not tab.overflows_horizontally(css("html"))
    tab.press("enter")
    expect tab.texts(css(".tick .name")).size == 40 and not tab.screen().contains("nanswered")
    expect tab.is_focused("Change the answer to Di's tick of Unclear figures")
    expect answers_for(ann, id).filter(it => it.contains("by Ann"))
      == ["Cy scale: fixed by Ann", "Di figures: wont_fix by Ann"]
  })
}
