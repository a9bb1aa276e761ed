import test_tabs { css }
import server/scenarios { TestClient, wait }
import ../share/weaknesses { Weakness }
import ./account { id_of, leader }
import ./invitations { invited }
import ./main { play }
import ./papers { add_paper, set_authors, submit_paper }
import ./reviews { expect_all_ticked, note_by, tick_all, ticking, write_review }
import ./people

with scenarios

pub fn enter_report(author: TestClient, id: Str, raised: [Weakness], remarks: Str = "") {
  was = author.send(Server.reports.of_paper(id))?.assessment else Assessment {}
  change = Edit.of(was.to_checklist(), ticking(raised, remarks: remarks))
  _ = author.send(Server.reports.save(id, change))
}

// The report as a member is shown it. If there's none, it's a blank one that they've made up.
pub fn report_seen_by(member: TestClient, id: Str) -> Seen<ShownReport> {
  blank = ShownReport { assessment: Assessment {}, entered_at: Moment.epoch() }
  Seen.of(member.send(Server.reports.of_paper(id)) else blank)
}

pub fn remove_report(author: TestClient, id: Str) {
  author.send(Server.reports.remove(id, report_seen_by(author, id)))
}

test "the report is compared with each practice review" with test_tabs {
  play(() => {
    (ann, bo, cy) = (invited("Ann"), invited("Bo"), invited("Cy"))
    id = add_paper(ann, "Tin")
    write_review(bo, id, [:stability, :samples, :figures])
    write_review(cy, id, [:samples])
    submit_paper(ann, id)
    tab = ann.open_tab("/papers/{id}")
    tab.click("Enter the referees' report")
    for label in ["Missing stability tests", "Too few samples", "Unclear novelty"] {
      tab.click(label)
    }

    tab.type("Note on Unclear novelty", "Seen before")
    tab.click("Save report")

    expect tab.is_visible("We foresaw 2 of the 3 weaknesses raised")
    expect tab.texts(css(".caught h3")) == ["Too few samples", "Missing stability tests"]
    expect tab.texts(css(".caught .name")) == ["Bo", "Cy", "Bo"]
    expect tab.texts(css(".missed h3")) == ["Unclear novelty"]
    expect tab.texts(css(".missed .referee")) == ["Referees: Seen before"]
    expect tab.texts(css(".extra h3")) == ["Unclear figures"]
    expect tab.texts(css(".reviewers small")) == ["2 catches from 3 ticks", "1 catch from 1 tick"]
    expect tab.texts(css(".progress [aria-current] b")) == ["Refereed"]
  })
}

test "a report's remarks are on the page and in the form, and outlast a new tick" with test_tabs {
  play(() => {
    (ann, cy, remarks) = (invited("Ann"), invited("Cy"), "Referee 2 wants a tandem cell.")
    id = add_paper(ann, "Tin")
    submit_paper(ann, id)
    tab = ann.open_tab("/papers/{id}/report")
    tab.type("Anything else that they said", remarks)
    tab.click("Save report")
    expect cy.open_tab("/papers/{id}").texts(css(".remarks p")) == ["Referees: {remarks}"]

    again = ann.open_tab("/papers/{id}/report")
    expect again.value("Anything else that they said") == remarks
    again.click("Too few samples")
    again.click("Save report")
    expect cy.open_tab("/papers/{id}").texts(css(".points h3, .remarks p"))
      == ["Too few samples", "Referees: {remarks}"]
  })
}

test "all sixteen of a report's notes are on the page, caught or missed, and in the form"
    with test_tabs {
  play(() => {
    (ann, cy) = (invited("Ann"), invited("Cy"))
    (id, is_caught) = (add_paper(ann, "Tin"), each(true, false))
    review = cy.open_tab("/papers/{id}/review")
    if is_caught { tick_all(review, "Cy") }
    review.type("Anything else for the authors", "Start again.")
    review.click("Save review")
    submit_paper(ann, id)
    report = ann.open_tab("/papers/{id}/report")
    tick_all(report, "Referee 1")
    report.type("Anything else that they said", "Reject.")
    report.click("Save report")

    page = cy.open_tab("/papers/{id}")
    expect page.texts(css(".points h3, .points p")) == Weakness.all.flat_map(kind => {
      var shown: List<Text> = [Text(kind.label), "Referees: {note_by("Referee 1", kind)}"]
      if is_caught { shown.push(note_by("Cy", kind)) }
      shown
    })

    expect page.texts(css(".remarks p")) == ["Referees: Reject.", "Start again."]
    expect_all_ticked(ann.open_tab("/papers/{id}/report"), "Referee 1")
  })
}

test "nobody is said to have missed anything on a paper that had no review" with test_tabs {
  play(() => {
    ann = invited("Ann")
    id = add_paper(ann, "Tin")
    submit_paper(ann, id)
    enter_report(ann, id, [:samples])
    tab = ann.open_tab("/papers/{id}")
    expect tab.is_visible("This paper had no practice review")
    expect tab.texts(css(".verdict")) == ["Raised by the referees"]
    enter_report(ann, id, [])
    tab.reload()
    expect tab.is_visible("The referees raised nothing on the checklist")
  })
}

test "only an author enters or removes a report, and only after submission" with test_tabs {
  play(() => {
    (ann, bo, lena) = (invited("Ann"), invited("Bo"), leader())
    id = add_paper(ann, "Tin")
    expect enter_report(ann, id, [:samples]) fails e and e.message.starts_with("Mark the paper")
    submit_paper(ann, id)
    enter_report(ann, id, [:samples])
    seen = report_seen_by(ann, id)
    for other in [bo, lena] {
      expect enter_report(other, id, [:figures]) fails e and e.kind is :forbidden
      expect other.send(Server.reports.remove(id, seen)) fails e and e.kind is :forbidden
    }

    expect not bo.open_tab("/papers/{id}").is_visible("Correct the report")
    expect bo.open_tab("/papers/{id}/report").has_text(css("h1"), "Only its authors can enter")
  })
}

test "removing a report doesn't unlock the reviews" with test_tabs {
  play(() => {
    (ann, bo) = (invited("Ann"), invited("Bo"))
    id = add_paper(ann, "Tin")
    submit_paper(ann, id)
    enter_report(ann, id, [:samples])
    tab = ann.open_tab("/papers/{id}")
    tab.click("Correct the report")
    expect tab.is_checked("Too few samples")
    tab.click("Remove")
    tab.click("Remove it")
    expect tab.texts(css(".progress [aria-current] b")) == ["With the journal"]
    expect write_review(bo, id, [:samples]) fails e and e.message.contains("are locked")
  })
}

test "the leader hands on a paper whose author has left, but not to its reviewer" {
  play(() => {
    (ann, bo, cy, lena) = (invited("Ann"), invited("Bo"), invited("Cy"), leader())
    id = add_paper(ann, "Tin")
    write_review(bo, id, [:samples])
    submit_paper(ann, id)
    lena.send(Server.people.set_has_left(id_of(ann), true))
    expect set_authors(lena, id, [bo]) fails e and e.message.starts_with("Bo has reviewed")
    set_authors(lena, id, [cy])
    enter_report(cy, id, [:samples])
  })
}

test "two authors who enter the report at once keep both of their ticks" with test_tabs {
  play(() => {
    (ann, bo) = (invited("Ann"), invited("Bo"))
    id = add_paper(ann, "Tin", co_authors: [bo])
    submit_paper(ann, id)
    tab = bo.open_tab("/papers/{id}/report")
    tab.click("Unclear figures")
    enter_report(ann, id, [:samples])
    late = Server.reports.save(id, Edit.of(ticking([]), ticking([:figures])))
    expect bo.send(late) fails e and e.code == "changed_elsewhere"

    // The page takes in Ann's tick, and stops Bo's next press to show it to him.
    wait(5s)
    tab.click("Save report")
    tab.click("Save report")
    expect tab.texts(css(".points h3")) == ["Too few samples", "Unclear figures"]
  })
}

test "a report isn't removed from a screen that hasn't shown its correction" {
  play(() => {
    ann = invited("Ann")
    id = add_paper(ann, "Tin")
    submit_paper(ann, id)
    enter_report(ann, id, [:samples])
    stale = report_seen_by(ann, id)
    enter_report(ann, id, [:samples, :figures])
    expect ann.send(Server.reports.remove(id, stale)) fails e and e.code == "changed_elsewhere"
  })
}
