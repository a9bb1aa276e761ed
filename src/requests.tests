import test_tabs { css, role }
import server/scenarios { TestClient, becomes_true, wait }
import ./account { id_of, leader, signed_in }
import ./invitations { invited }
import ./main { play }
import ./papers { add_paper, delete_draft, set_authors, submit_paper }
import ./reports { enter_report }
import ./reviews { write_review }
import ./to_do { expect_to_do }
import ./worked_example { worked_example }
import ./people

with scenarios

pub fn ask_for_review(id: Str, reviewers: [TestClient]) {
  leader().send(Server.requests.ask(id, reviewers.map(id_of)))
}

fn still_asked(member: TestClient, id: Str) -> List<Text> {
  member.send(Server.requests.of_paper(id)).open.map(request => request.reviewer.name)
}

test "the leader asks the suggested pair, and is offered another when one declines" with test_tabs {
  play(() => {
    group = worked_example()
    address = "/papers/{add_paper(group.ann, "Next")}"
    office = leader().open_tab(address)
    office.click("Ask Bo and Di")
    expect office.texts(css(".reviewers .name")) == ["Bo", "Di"]
    expect office.texts(css(".reviewers small")) == ["Asked", "Asked"]
    expect office.is_visible("Show the suggested pair")

    expect not group.cy.open_tab(address).is_visible("Decline")
    group.bo.open_tab(address).click("Decline")
    expect becomes_true(5s, () => office.texts(css(".suggestion h2")) == ["Cy and Di"])
    wait(1s)
    office.click("Ask Cy")
    expect office.texts(css(".reviewers small")) == ["Declined", "Asked", "Asked"]
  })
}

test "the leader asks someone by hand, and takes that back" with test_tabs {
  play(() => {
    (ann, _) = (invited("Ann"), invited("Bo"))
    office = leader().open_tab("/papers/{add_paper(ann, "Tin")}")
    office.click("Ask a colleague")
    expect office.texts(css("[role=menuitem]")) == ["Bo", "Group leader"]
    office.click(role(:menuitem, "Bo"))
    office.click("Take Bo off the list")
    expect office.is_visible("Nobody has been asked yet.")
  })
}

test "a screen that's behind can't ask an author, a leaver or someone who has declined" {
  play(() => {
    (ann, bo, cy, di) = (invited("Ann"), invited("Bo"), invited("Cy"), invited("Di"))
    (id, lena, di_id) = (add_paper(ann, "Tin"), leader(), id_of(di))
    expect ask_for_review(id, [bo, ann]) fails e and e.message.starts_with("Ann can't review")
    expect still_asked(ann, id).is_empty()

    lena.send(Server.people.set_has_left(di_id, true))
    expect lena.send(Server.requests.ask(id, [di_id])) fails e and e.message.contains("no longer")

    ask_for_review(id, [cy])
    cy.send(Server.requests.decline(id))
    expect ask_for_review(id, [cy]) fails e and e.message == "Cy has declined to review this paper."
    lena.send(Server.requests.cancel(id, id_of(cy)))
    ask_for_review(id, [cy])

    submit_paper(ann, id)
    expect ask_for_review(id, [bo]) fails e and e.message.contains("are locked")
  })
}

test "a member can't ask or cancel, or decline what they weren't asked" {
  play(() => {
    (ann, bo) = (invited("Ann"), invited("Bo"))
    id = add_paper(ann, "Tin")
    expect ann.send(Server.requests.of_paper(id)).askable.is_empty()
    expect ann.send(Server.requests.ask(id, [id_of(bo)])) fails e and e.kind is :forbidden
    expect bo.send(Server.requests.decline(id)) fails e and e.message.contains("aren't being asked")
    ask_for_review(id, [bo])
    expect ann.send(Server.requests.cancel(id, id_of(bo))) fails e and e.kind is :forbidden
    delete_draft(ann, id)
  })
}

test "a request lapses when its person reviews, leaves or becomes an author, or the paper goes out" {
  play(() => {
    (ann, bo, cy, di) = (invited("Ann"), invited("Bo"), invited("Cy"), invited("Di"))
    id = add_paper(ann, "Tin")
    ed = invited("Ed")
    ask_for_review(id, [bo, cy, di, ed])
    leader().send(Server.people.set_has_left(id_of(ed), true))
    write_review(bo, id, [])
    set_authors(ann, id, [ann, cy])
    expect still_asked(ann, id) == ["Di"]
    submit_paper(ann, id)
    expect still_asked(ann, id).is_empty()
  })
}

test "a leaver's request stands again once he's let back in, and he keeps his catch meanwhile"
    with test_tabs {
  play(() => {
    (lena, ann, di, ed) = (leader(), invited("Ann"), invited("Di"), invited("Ed"))
    lead = add_paper(ann, "Lead")
    write_review(di, lead, [:samples])
    write_review(ed, lead, [])
    submit_paper(ann, lead)
    enter_report(ann, lead, [:samples])
    (tin, reviewers) = ("/papers/{add_paper(ann, "Tin")}", css(".reviewers :is(.name, small)"))
    tab = lena.open_tab(tin)
    tab.click("Ask Di and Ed")
    tab.click("Show the suggested pair")
    expect tab.is_visible("Both are lined up")

    tab.click("People")
    tab.click("Change Di")
    tab.click("Mark as having left")
    expect lena.open_tab(tin).texts(reviewers) == ["Ed", "Asked"]
    expect_to_do([lena], ["Choose reviewers", "Tin"])
    expect lena.open_tab("/foresight")
        .texts(css(".cards :is(a, .summary small, .muted, h2 .badge)"))
      == [
        "Ed",
        "0 catches from 0 ticks, on 1 paper",
        "No catches yet",
        "Di",
        "Has left",
        "1 catch from 1 tick, on 1 paper",
      ]

    tab.click("Change Di")
    tab.click("Let back in")
    expect lena.open_tab(tin).texts(reviewers) == ["Di", "Asked", "Ed", "Asked"]
    expect_to_do([signed_in("Di")], ["You've been asked to review", "Tin"])
    expect_to_do([lena], [])
  })
}

test "before submitting, an author is told whose review hasn't come" with test_tabs {
  play(() => {
    (ann, bo, cy, di) = (invited("Ann"), invited("Bo"), invited("Cy"), invited("Di"))
    id = add_paper(ann, "Tin")
    ask_for_review(id, [bo, cy, di])
    write_review(bo, id, [])
    cy.send(Server.requests.decline(id))
    tab = ann.open_tab("/papers/{id}")
    tab.click("Mark as submitted")
    expect tab.has_text(css("dialog"), "You're still waiting for Di.")
  })
}
