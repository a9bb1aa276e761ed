import calls { ExportCall }
import test_tabs { css, role }
import server/scenarios { TestClient, anonymous, kill, start, wait }
import ./account { id_of, leader, signed_in }
import ./invitations { invited, invitee_id }
import ./main { play }
import ./reports { enter_report }
import ./reviews { write_review }
import ./suggestions
import ./people

with scenarios

// `other_ids` is for authors who have no client, such as invitees. They're named last.
pub fn add_paper(
  author: TestClient,
  title: Str,
  co_authors: [TestClient] = [],
  other_ids: [Text] = [],
) -> Text {
  author_ids = [id_of(author)] + co_authors.map(id_of) + other_ids
  author.send(Server.papers.add(Details { title, author_ids }))
}

// The call that gives a paper these authors.
pub fn setting_authors(
  editor: TestClient,
  id: Str,
  authors: [TestClient],
  other_ids: [Text] = [],
) -> ExportCall<Details> {
  was = editor.send(Server.papers.one(id)).details
  now = Details { ..was, author_ids: authors.map(id_of) + other_ids }
  Server.papers.update(id, Edit.of(was, now))
}

pub fn set_authors(editor: TestClient, id: Str, authors: [TestClient], other_ids: [Text] = []) {
  _ = editor.send(setting_authors(editor, id, authors, other_ids: other_ids))
}

pub fn set_title(editor: TestClient, id: Str, title: Str) {
  was = editor.send(Server.papers.one(id)).details
  _ = editor.send(Server.papers.update(id, Edit.of(was, Details { ..was, title })))
}

pub fn seen_by(member: TestClient, id: Str) -> Seen<Heading> {
  Seen.of(member.send(Server.papers.one(id)).heading)
}

pub fn submit_paper(author: TestClient, id: Str) {
  author.send(Server.papers.submit(seen_by(author, id)))
}

pub fn delete_draft(member: TestClient, id: Str) {
  member.send(Server.papers.delete(seen_by(member, id)))
}

test "a member adds a paper with a co-author, and it's listed first" with test_tabs {
  play(() => {
    (ann, bo) = (invited("Ann"), invited("Bo"))
    _ = add_paper(bo, "Lead")
    tab = ann.open_tab("/")
    tab.click("Add a paper")
    tab.type("Title", "Tin")
    tab.type("Authors in the group", "b")
    tab.click(role(:option, "Bo"))
    tab.type("Journal", "Joule")
    tab.type("Reviews wanted by", "2027-03-15")
    tab.type("Link to the manuscript", "https://example.com/tin.pdf")
    tab.click("Add paper")
    expect tab.is_visible("By Ann and Bo")
    expect tab.texts(css(".facts dd")) == ["Joule", "Mar 15, 2027"]
    expect tab.attribute("Open the manuscript", "href") == "https://example.com/tin.pdf"

    tab.click("Papers")
    expect tab.texts(css(".titled a")) == ["Tin", "Lead"]
    expect tab.texts(css(".titled small")) == ["Ann, Bo", "Bo"]
  })
}

test "a new group's leader is shown where to begin" with test_tabs {
  play(() => {
    tab = leader().open_tab("/")
    tab.click("invite your colleagues")
    expect tab.address() == "/people"
    expect not invited("Ann").open_tab("/").is_visible("invite your colleagues")
  })
}

test "a paper needs an author and a real link, and what was typed stays" with test_tabs {
  play(() => {
    tab = invited("Ann").open_tab("/papers/new")
    tab.type("Title", "Tin")
    tab.type("Link to the manuscript", "javascript:alert(1)")
    tab.click(css(".chip-remove"))
    tab.click("Add paper")
    expect tab.is_visible("Choose from 1 to 50 different authors.")
    expect tab.is_visible("Enter an address that begins with https://.")
    expect tab.value("Title") == "Tin"
  })
}

test "a title has up to 300 characters and isn't blank, and an abstract has up to 4,000"
    with test_tabs {
  play(() => {
    (ann, title, summary) = (invited("Ann"), "é".repeat(300), "é".repeat(4_000))
    tab = ann.open_tab("/papers/new")
    for (typed_title, typed_summary, refusal) in [
      (title + "é", copy summary, "Enter a title of up to 300 characters."),
      (" ".repeat(3), copy summary, "Enter a title of up to 300 characters."),
      (copy title, summary + "é", "Keep the abstract to 4,000 characters."),
    ] {
      tab.type("Title", typed_title)
      tab.type("Abstract", typed_summary)
      tab.click("Add paper")
      expect tab.texts(css(".field-error")) == [refusal]
    }

    tab.type("Abstract", summary)
    tab.click("Add paper")
    [saved] = ann.send(Server.papers.list()) else never
    expect saved.title == title and ann.send(Server.papers.one(saved.id)).details.summary == summary
  })
}

test "a co-author's name that's typed, but not picked, stops the form" with test_tabs {
  play(() => {
    (ann, _) = (invited("Ann"), invited("Bo"))
    tab = ann.open_tab("/papers/new")
    tab.type("Authors in the group", "Bo")
    tab.type("Title", "Tin")
    tab.click("Add paper")
    expect ann.send(Server.papers.list()).is_empty()
    expect tab.is_visible("Pick “Bo” from the list of authors, or clear it.")

    tab.type("Authors in the group", "B")
    tab.click(role(:option, "Bo"))
    tab.click("Add paper")
    expect tab.is_visible("By Ann and Bo")
  })
}

test "a paper is saved with the authors that its form shows, or isn't saved" with test_tabs {
  set_time_limit(3m)
  play(() => {
    (ann, _, _) = (invited("Ann"), invited("Bo"), invited("Cy"))
    tab = ann.open_tab(each("/papers/new", "/papers/{add_paper(ann, "Old")}/edit"))
    tab.type("Authors in the group", "C")
    is_picked = each(true, false)
    if is_picked { tab.click(role(:option, "Cy")) }
    left_over = each("", " ", "B", "Bo, a stranger")
    tab.type("Authors in the group", left_over)

    tab.type("Title", "Tin")
    tab.press_in("Title", "enter")
    saved = ann.send(Server.papers.list()).first_where(paper => paper.title == "Tin")
    if left_over.is_blank() {
      expect saved?.authors == if is_picked { "Ann, Cy" } else { "Ann" }
    } else {
      expect saved is none and tab.has_text(css(".form-error"), left_over)
    }
  })
}

test "only its authors and a leader can add or edit a paper" with test_tabs {
  play(() => {
    (ann, bo, lena) = (invited("Ann"), invited("Bo"), leader())
    adding = Server.papers.add(Details { title: "Tin", author_ids: [id_of(ann)] })
    expect bo.send(adding) fails e and e.message.starts_with("Include yourself.")
    expect anonymous().send(adding) fails e and e.kind is :signed_out
    id = lena.send(adding)

    expect not bo.open_tab("/papers/{id}").is_visible("Change this paper")
    expect set_authors(bo, id, [ann, bo]) fails e and e.kind is :forbidden
    set_authors(lena, id, [ann, bo])
    set_authors(bo, id, [bo])
    expect set_authors(ann, id, [ann]) fails e and e.kind is :forbidden
  })
}

test "anyone but a withdrawn invitee can be made an author, and every author can stay one" {
  play(() => {
    (lena, ann) = (leader(), invited("Ann"))
    (has_joined, is_out) = (each(true, false), each(true, false))
    bo_id = if has_joined { id_of(invited("Bo")) } else { invitee_id("Bo") }
    (kept, other) = (add_paper(ann, "Tin", other_ids: [bo_id]), add_paper(ann, "Tin"))
    lena.send(Server.people.set_has_left(bo_id, is_out))

    set_title(ann, kept, "Lead")
    expect ann.send(Server.papers.list())[1].authors == "Ann, Bo"
    if has_joined or not is_out {
      _ = add_paper(ann, "Tin", other_ids: [bo_id])
      set_authors(ann, other, [ann], other_ids: [bo_id])
    } else {
      expect add_paper(ann, "Tin", other_ids: [bo_id]) fails e and e.kind is :invalid
      expect set_authors(ann, other, [ann], other_ids: [bo_id]) fails e and e.kind is :invalid
    }
  })
}

test "a withdrawn invitee stays on a paper until he's taken off, and can't be put back"
    with test_tabs {
  play(() => {
    (ann, bo_id) = (invited("Ann"), invitee_id("Bo"))
    id = add_paper(ann, "Tin", other_ids: [bo_id])
    office = leader().open_tab("/people")
    office.click("Change Bo")
    office.click("Withdraw invitation")

    tab = ann.open_tab("/papers/{id}/edit")
    expect tab.texts(css(".chip")) == ["Ann ×", "Bo ×"]
    tab.type("Title", "Tin halides")
    tab.click("Save")
    expect tab.texts(css("h1")) == ["Tin halides"] and tab.is_visible("By Ann and Bo")

    tab.visit("/papers/{id}/edit")
    tab.click(css(".chip:nth-child(2) .chip-remove"))
    tab.click("Save")
    expect tab.is_visible("By Ann")
    expect tab.texts(css(".facts > *")) == ["Journal", "Not chosen yet", "Former authors", "Bo"]

    tab.visit("/papers/{id}/edit")
    tab.press_in("Authors in the group", "down")
    expect tab.texts(role(:option)) == ["Group leader"]
    expect set_authors(ann, id, [ann], other_ids: [bo_id]) fails e
      and e.message == "Bo is no longer invited, so can't be made an author."
    expect add_paper(ann, "Lead", other_ids: ["nobody"]) fails e
      and e.message == "That person is no longer invited, so can't be made an author."
  })
}

test "a co-author who has left is picked for a new paper, and can't review it once he's back"
    with test_tabs {
  play(() => {
    (lena, ann, di) = (leader(), invited("Ann"), invited("Di"))
    (di_id, dye, lead) = (id_of(di), add_paper(ann, "Dye"), add_paper(ann, "Lead"))
    for id in [dye, lead] { write_review(di, id, [:samples]) }
    submit_paper(ann, dye)
    enter_report(ann, dye, [:samples])
    lena.send(Server.people.set_has_left(di_id, true))
    lena.send(Server.people.withdraw(invitee_id("Flo")))

    tab = ann.open_tab("/papers/new")
    tab.type("Title", "Tin")
    tab.press_in("Authors in the group", "down")
    expect tab.texts(role(:option)) == ["Di (has left)", "Group leader"]
    tab.click(role(:option, "Di (has left)"))
    tab.click("Add paper")
    expect tab.is_visible("By Ann and Di")
    expect anonymous().send(Server.account.sign_in("di@example.com", "a-password")) fails _
    expect di.send(Server.papers.list()) fails e and e.kind is :signed_out

    tab.visit("/papers/{lead}/edit")
    tab.type("Authors in the group", "D")
    tab.click(role(:option, "Di (has left)"))
    tab.click("Save")
    expect tab.is_visible("Di has reviewed this paper, so can't be one of its authors.")

    lena.send(Server.people.set_has_left(di_id, false))
    (back, tin) = (signed_in("Di"), ann.send(Server.papers.list())[0].id)
    expect lena.post_call(Server.suggestions.for_paper(lead)).contains(di_id)
    expect not lena.post_call(Server.suggestions.for_paper(tin)).contains(di_id)
    expect write_review(back, tin, [:samples]) fails e
      and e.message == "You can't review your own paper."
    set_authors(back, tin, [back, ann])
  })
}

test "one author's edit doesn't overwrite another's unasked" with test_tabs {
  play(() => {
    (ann, bo) = (invited("Ann"), invited("Bo"))
    editor = "/papers/{add_paper(ann, "Tin", co_authors: [bo])}/edit"
    (anns, bos) = (ann.open_tab(editor), bo.open_tab(editor))
    anns.type("Title", "Tin halides")
    bos.type("Title", "Tin iodide")
    anns.click("Save")
    bos.click("Save")
    expect bos.has_text(css("body"), "This changed to “Tin halides” while you were editing")
    expect ann.send(Server.papers.list())[0].title == "Tin halides"
  })
}

test "a paper is added once, whatever the network does, and outlasts a restart" with test_tabs {
  play(() => {
    ann = invited("Ann")
    tab = ann.open_tab("/papers/new")
    tab.type("Title", "Tin")
    tab.set_network(each(:lost_request(1), :lost_reply(1)))
    tab.click("Add paper")
    wait(45s)
    kill()
    start([])
    expect ann.send(Server.papers.list()).map(paper => paper.title) == ["Tin"]
  })
}

test "an author marks a paper as submitted, once they've confirmed it" with test_tabs {
  play(() => {
    ann = invited("Ann")
    tab = ann.open_tab("/papers/{add_paper(ann, "Tin")}")
    tab.click("Mark as submitted")
    tab.click("Not yet")
    expect tab.texts(css(".progress [aria-current] b")) == ["Practice review"]
    tab.click("Mark as submitted")
    tab.click("Submit and lock")
    expect tab.texts(css(".progress [aria-current] b")) == ["With the journal"]
    expect tab.is_visible("Submitted Mar 1, 2027") and not tab.is_visible("Mark as submitted")
  })
}

test "only an author submits a paper, which then can't be submitted again or deleted" {
  play(() => {
    (ann, bo, lena) = (invited("Ann"), invited("Bo"), leader())
    id = add_paper(ann, "Tin")
    for other in [bo, lena] {
      expect submit_paper(other, id) fails e and e.message.starts_with("Only its authors")
    }

    submit_paper(ann, id)
    expect submit_paper(ann, id) fails e and e.message.contains("already been marked")
    for member in [ann, lena] {
      expect delete_draft(member, id) fails e and e.message.contains("can't be deleted")
    }
  })
}

test "a draft is deleted by its author, and not by a colleague" with test_tabs {
  play(() => {
    (ann, bo) = (invited("Ann"), invited("Bo"))
    id = add_paper(ann, "Tin")
    expect delete_draft(bo, id) fails e and e.kind is :forbidden
    tab = ann.open_tab("/papers/{id}")
    tab.click("Change this paper")
    tab.click("Delete the draft")
    tab.click("Delete")
    expect tab.address() == "/" and tab.has_text(css(".empty"), "There are no papers yet.")
  })
}

test "an author who takes themselves off a paper comes back to its page" with test_tabs {
  play(() => {
    (ann, bo) = (invited("Ann"), invited("Bo"))
    id = add_paper(ann, "Tin", co_authors: [bo])
    tab = ann.open_tab("/papers/{id}/edit")
    tab.click(css(".chip:first-child .chip-remove"))
    tab.click("Save")
    expect tab.address() == "/papers/{id}" and tab.is_visible("By Bo")
    expect not tab.is_visible("Review this paper")
  })
}

test "a link that has a user's name in it can still be read by the reviewers" with test_tabs {
  play(() => {
    (ann, bo, link) = (invited("Ann"), invited("Bo"), "https://lab@cloud.example.com/tin.pdf")
    id = ann.send(Server.papers.add(Details { title: "Tin", author_ids: [id_of(ann)], link }))
    expect bo.open_tab("/papers/{id}").is_visible(link)
  })
}

test "every link that's saved can be opened or copied, wherever the paper is reviewed"
    with test_tabs {
  play(() => {
    (ann, bo) = (invited("Ann"), invited("Bo"))
    tab = bo.open_tab("/")
    for host in ["example.com", "", "a:b@example.com", "example.com:99999", "[nas]"] {
      for path in ["/tin.pdf", "\\papers\\tin.pdf", "/{"long".repeat(400)}"] {
        link = "https://{host}{path}"
        id = ann.send(Server.papers.add(Details { title: "Tin", author_ids: [id_of(ann)], link }))
        for screen in ["", "/review"] {
          tab.visit("/papers/{id}{screen}")
          if tab.is_visible("Open the manuscript") {
            expect tab.attribute("Open the manuscript", "href") == link
          } else {
            expect tab.is_visible(link)
          }
        }
      }
    }
  })
}
