import calls { Edit }
import test_tabs { css }
import server/scenarios { TestClient, checkpoint, kill, start, wait }
import ../share/assessment { Assessment, Finding }
import ./account { leader }
import ./invitations { accept_invitation, invited, invitee_id }
import ./main { play }
import ./papers { add_paper, delete_draft, set_authors, submit_paper }
import ./races { race }
import ./reports { enter_report, report_seen_by }
import ./reviews { ticking, write_review }
import ./people

with scenarios

fn lines_on_page(reader: TestClient, id: Str) -> List<Text> {
  reader.open_tab("/papers/{id}").texts(css(".history p"))
}

// Ann submits a paper and reports what Cy had ticked. The next day, the leader rewrites that.
fn rewritten_paper(ann: TestClient, cy: TestClient) -> Text {
  (lena, id) = (leader(), add_paper(ann, "Tin"))
  write_review(cy, id, [:samples])
  submit_paper(ann, id)
  wait(1h)
  enter_report(ann, id, [:samples])
  wait(24h)
  set_authors(lena, id, [ann, lena])
  enter_report(lena, id, [:figures])
  id
}

test "a colleague can tell who rewrote the report that he had a catch on" with test_tabs {
  play(() => {
    (ann, cy) = (invited("Ann"), invited("Cy"))
    id = rewritten_paper(ann, cy)
    expect lines_on_page(cy, id) == [
      "Ann submitted the paper.",
      "Ann entered the report, adding “Too few samples”.",
      "Group leader changed the report, adding “Unclear figures” and dropping “Too few samples”.",
    ]
    expect cy.open_tab("/papers/{id}").texts(css(".history small"))
      == ["Mar 1, 2027, 9:00 AM", "Mar 1, 2027, 10:00 AM", "Mar 2, 2027, 10:00 AM"]
  })
}

test "a save that changes nothing adds no line, but new remarks and a removal do" with test_tabs {
  play(() => {
    (ann, cy) = (invited("Ann"), invited("Cy"))
    id = rewritten_paper(ann, cy)
    enter_report(ann, id, [:figures])
    enter_report(ann, id, [:figures], remarks: "Redraw them.")
    seen = report_seen_by(ann, id)
    for _ in 0..2 { ann.send(Server.reports.remove(id, seen)) }
    expect lines_on_page(cy, id)[3..]
      == ["Ann changed the report.", "Ann removed the report, dropping “Unclear figures”."]

    lines = cy.send(Server.paper_history.of_paper(id))
    kill()
    start([])
    expect cy.send(Server.paper_history.of_paper(id)) == lines
  })
}

test "an empty report is an entry, and a new note is a change" with test_tabs {
  play(() => {
    ann = invited("Ann")
    id = add_paper(ann, "Tin")
    expect not ann.open_tab("/papers/{id}").is_visible("History")
    submit_paper(ann, id)
    enter_report(ann, id, [])
    enter_report(ann, id, [:losses, :samples])
    noted = Assessment {
      findings: [
        Finding { weakness: :samples, note: "Three cells" },
        Finding { weakness: :losses },
      ],
    }

    _ = ann.send(
      Server.reports.save(id, Edit.of(ticking([:losses, :samples]), noted.to_checklist()))
    )
    expect lines_on_page(ann, id)[1..] == [
      "Ann entered the report.",
      "Ann changed the report, adding “Too few samples” and “No loss analysis”.",
      "Ann changed the report.",
    ]
  })
}

test "of two authors who enter the report at once, only the one who is saved gets a line" {
  play(() => {
    (ann, bo) = (invited("Ann"), invited("Bo"))
    id = add_paper(ann, "Tin", co_authors: [bo])
    submit_paper(ann, id)
    (is_anns, is_bos) = race(
      () => ann.post_call(Server.reports.save(id, Edit.of(ticking([]), ticking([:samples])))),
      () => bo.post_call(Server.reports.save(id, Edit.of(ticking([]), ticking([:figures])))),
    )

    [_, entry] = ann.send(Server.paper_history.of_paper(id)) else never
    if is_anns {
      expect not is_bos and entry.by_name == "Ann" and entry.event == :report_entered([:samples])
    } else {
      expect is_bos and entry.by_name == "Bo" and entry.event == :report_entered([:figures])
    }
  })
}

test "an author's papers say that his invitation went elsewhere, but not where" with test_tabs {
  play(() => {
    (lena, ann, bo_id) = (leader(), invited("Ann"), invitee_id("Bo", address: "bo@exmaple.com"))
    [tin, lead] = ["Tin", "Lead"].map(title => add_paper(ann, title, other_ids: [bo_id])) else never
    set_authors(ann, lead, [ann])
    (zinc, since) = (add_paper(ann, "Zinc"), checkpoint())
    lena.send(Server.people.withdraw(bo_id))

    // Neither a refusal nor a new link to the same address adds a line.
    expect lena.send(Server.people.readdress(bo_id, "ann@example.com")) fails _
    lena.send(Server.people.readdress(bo_id, "BO@exmaple.com"))
    lena.send(Server.people.readdress(bo_id, "bo@example.com"))
    submit_paper(accept_invitation("Bo", since), tin)

    sent = "Group leader sent Bo's invitation to another address."
    expect lines_on_page(ann, tin) == [sent, "Bo submitted the paper."]
    expect lines_on_page(ann, lead) == [sent] and lines_on_page(ann, zinc).is_empty()
    expect not ann.post_call(Server.paper_history.of_paper(tin)).contains("@")

    delete_draft(ann, lead)
    expect ann.send(Server.paper_history.of_paper(lead)) fails e and e.kind is :not_found
    expect lines_on_page(ann, tin).size == 2
  })
}
