import calls { Edit }
import test_tabs { BrowserTab, css }
import time
import server/scenarios { TestClient, anonymous, checkpoint, kill, start, wait }
import ../share/weaknesses { Weakness }
import ./account { id_of, leader, signed_in }
import ./answers { Tin, answers_for, give_answer }
import ./invitations { invited }
import ./main { play }
import ./old_data { play_on_old_data }
import ./papers { add_paper, delete_draft, set_authors, set_title, setting_authors, submit_paper }
import ./races { race }
import ./reports { enter_report, remove_report }
import ./requests { ask_for_review }
import ./reviews { saving, withdraw_review, write_review }
import ./to_do { expect_to_do }
import ./blind_spots
import ./foresight
import ./paper_history
import ./suggestions
import ./people

with scenarios

// Tin went to Joule, by Ann and Bo. Cy has a catch of samples and has headed off figures, and Di
// was asked for a review but gave none.
fn refereed_tin() -> Tin {
  (ann, bo, cy, di) = (invited("Ann"), invited("Bo"), invited("Cy"), invited("Di"))
  id = ann.send(Server.papers.add(Details {
    title: "Tin",
    author_ids: [id_of(ann), id_of(bo)],
    journal: "Joule",
    summary: "Tin stays tin.",
    link: "https://example.com/tin.pdf",
    reviews_due: time.Date.parse("2027-03-15"),
  }))

  write_review(cy, id, [:samples, :figures])
  give_answer(ann, id, "Cy", :figures, :fixed)
  ask_for_review(id, [di])
  submit_paper(ann, id)
  enter_report(ann, id, [:samples])
  Tin { id, ann, bo, cy, di }
}

pub fn try_journal(member: TestClient, id: Str, journal: Str) -> Text {
  member.send(Server.rounds.start_next(id, journal))
}

fn links_of(member: TestClient, id: Str) -> (Round?, Round?) {
  paper = member.send(Server.papers.one(id))
  (copy paper.earlier, copy paper.next)
}

fn chores_of(member: TestClient) -> List<(Text, Text)> {
  member.send(Server.to_do.mine()).map(item => (Text(item.chore.name), copy item.paper_id))
}

test "a next round is the same manuscript with nothing else, and outlasts a restart"
    with test_tabs {
  play(() => {
    Tin { id, ann, bo, cy, di } = refereed_tin()
    wait(1m)
    (was, since) = (ann.send(Server.papers.one(id)).details, checkpoint())
    next_id = try_journal(bo, id, "Solar RRL")
    if each(false, true) {
      kill()
      start([])
    }

    next = ann.send(Server.papers.one(next_id))
    expect next.stage is :draft
      and next.details == Details {
        title: "Tin",
        author_ids: [id_of(ann), id_of(bo)],
        journal: "Solar RRL",
        summary: "Tin stays tin.",
        link: "https://example.com/tin.pdf",
      }

    expect ann.send(Server.reviews.of_paper(next_id)).is_empty()
    expect ann.send(Server.requests.of_paper(next_id)).open.is_empty()
    expect ann.send(Server.reports.of_paper(next_id)) is none
    expect ann.send(Server.paper_history.of_paper(next_id)).is_empty()
    expect links_of(di, id) == (none, some(Round { id: next_id, journal: "Solar RRL" }))
    expect links_of(di, next_id) == (some(Round { id, journal: was.journal }), none)
    expect di.send(Server.papers.list()).map(paper => paper.id) == [next_id, id]
    expect chores_of(leader()) == [("choose_reviewers", next_id)] and chores_of(di).is_empty()
    expect tally_of(cy) == ["1 catch from 2 ticks, 1 headed off, on 1 paper"]
    wait(1m)
    expect since.outgoing_calls("MAIL").is_empty()
  })
}

// The first round's reviews, answers, report and history as they're sent, and everyone's figures.
fn record_of(tin: Tin) -> List<Text> {
  [
    tin.di.post_call(Server.reviews.of_paper(tin.id)).body,
    tin.di.post_call(Server.reports.of_paper(tin.id)).body,
    tin.di.post_call(Server.paper_history.of_paper(tin.id)).body,
    tin.di.post_call(Server.foresight.everyone()).body,
    tin.di.post_call(Server.foresight.profile(id_of(tin.cy))).body,
    tin.di.post_call(Server.blind_spots.overview()).body,
    leader().post_call(Server.suggestions.for_authors([])).body,
  ]
}

test "starting or deleting a next round changes nothing of the earlier one, and nobody's figures" {
  play(() => {
    tin = refereed_tin()
    (was, details) = (record_of(tin), tin.di.send(Server.papers.one(tin.id)).details)
    next_id = try_journal(tin.ann, tin.id, "Solar RRL")
    expect record_of(tin) == was
    write_review(tin.cy, next_id, [:samples, :controls])
    give_answer(tin.ann, next_id, "Cy", :controls, :fixed)
    delete_draft(tin.ann, next_id)
    expect record_of(tin) == was and tin.di.send(Server.papers.one(tin.id)).details == details
    expect answers_for(tin.di, tin.id) == ["Cy figures: fixed by Ann"]
  })
}

test "only a current author or a leader tries another journal, and never from a draft" {
  play(() => {
    Tin { id, ann, bo, cy, .. } = refereed_tin()
    set_authors(ann, id, [ann])
    for other in [bo, cy] {
      expect try_journal(other, id, "Solar RRL") fails e and e.kind is :forbidden
    }

    expect try_journal(anonymous(), id, "Solar RRL") fails e and e.kind is :signed_out
    expect try_journal(ann, "nothing", "Solar RRL") fails e and e.kind is :not_found
    next_id = try_journal(leader(), id, "")
    for member in [ann, leader()] {
      expect try_journal(member, next_id, "Solar RRL") fails e
        and e.message.starts_with("Mark the paper as submitted")
    }

    expect ann.send(Server.papers.list()).map(paper => paper.authors) == ["Ann", "Ann"]
  })
}

test "the next journal's name has up to 100 characters" {
  play(() => {
    Tin { id, ann, .. } = refereed_tin()
    longest = Server.rounds.start_next(id, "é".repeat(99) + "!")
    expect ann.post(longest.path, longest.body.replace("!", "!!")).status() == 400
    expect links_of(ann, id) == (none, none)
    expect ann.post(longest.path, longest.body).status() == 200
  })
}

test "of two who try at once just one makes a draft, and deleting it frees the paper" {
  play(() => {
    Tin { id, ann, bo, .. } = refereed_tin()
    (is_anns, is_bos) = race(
      () => ann.post_call(Server.rounds.start_next(id, "Solar RRL")),
      () => bo.post_call(Server.rounds.start_next(id, "Nature Energy")),
    )

    [next, _] = ann.send(Server.papers.list()) else never
    expect is_anns != is_bos and next.journal == if is_anns { "Solar RRL" } else { "Nature Energy" }
    expect try_journal(bo, id, "") fails e and e.message == "This paper already has a next round."
    delete_draft(ann, next.id)
    expect links_of(ann, id) == (none, none)
    again_id = try_journal(bo, id, "")
    expect links_of(ann, id).1?.id == again_id
  })
}

test "an author who has left is on the next round, whose details are its own" {
  play(() => {
    Tin { id, ann, bo, .. } = refereed_tin()
    leader().send(Server.people.set_has_left(id_of(bo), true))
    next_id = try_journal(ann, id, "Solar RRL")
    set_title(ann, next_id, "Tin II")
    expect ann.send(Server.papers.list()).map(paper => "{paper.title} by {paper.authors}")
      == ["Tin II by Ann, Bo", "Tin by Ann, Bo"]
    expect links_of(ann, next_id).0?.id == id
  })
}

test "a former author can't review a later round, or be asked or suggested for it" {
  play(() => {
    Tin { id, ann, bo, cy, di } = refereed_tin()
    set_authors(ann, id, [ann])
    var next_id = try_journal(ann, id, "Solar RRL")
    if each(false, true) {
      submit_paper(ann, next_id)
      next_id = try_journal(ann, next_id, "Nature Energy")
    }

    expect di.send(Server.papers.one(next_id)).former_authors.map(it => it.name) == ["Bo"]
    expect write_review(bo, next_id, [:samples]) fails e and e.kind is :forbidden
    expect ask_for_review(next_id, [bo]) fails e and e.kind is :invalid
    suggested = leader().post_call(Server.suggestions.for_paper(next_id))
    expect suggested.contains(id_of(cy)) and not suggested.contains(id_of(bo))
  })
}

fn tally_of(reviewer: TestClient) -> List<Text> {
  reviewer.open_tab("/foresight/{id_of(reviewer)}").texts(css(".summary small"))
}

test "a paper that has a next round doesn't ask for its report, but still takes one"
    with test_tabs {
  play(() => {
    Tin { id, ann, bo, cy, .. } = refereed_tin()
    remove_report(ann, id)
    expect_to_do([ann, bo], ["Heard from the referees?", "Tin"])
    next_id = try_journal(ann, id, "Solar RRL")
    expect_to_do([ann, bo], [])
    delete_draft(ann, next_id)
    expect_to_do([ann, bo], ["Heard from the referees?", "Tin"])

    _ = try_journal(ann, id, "Solar RRL")
    enter_report(ann, id, [:samples])
    expect tally_of(cy) == ["1 catch from 2 ticks, 1 headed off, on 1 paper"]
    enter_report(bo, id, [:samples, :figures])
    expect tally_of(cy) == ["2 catches from 2 ticks, on 1 paper"]
    remove_report(ann, id)
    expect_to_do([ann, bo], [])
  })
}

// ## Authors who are added once there's a later round

test "whoever is added to the first round can't review the third, even once he's taken off" {
  play(() => {
    (ann, di, ed) = (invited("Ann"), invited("Di"), invited("Ed"))
    lead_id = add_paper(ann, "Lead")
    write_review(di, lead_id, [:samples])
    submit_paper(ann, lead_id)
    enter_report(ann, lead_id, [:samples])

    first_id = add_paper(ann, "Tin")
    var id = copy first_id
    for journal in ["Solar RRL", "Nature Energy"] {
      submit_paper(ann, id)
      id = try_journal(ann, id, journal)
    }

    ask_for_review(id, [di])
    write_review(ed, id, [:figures])
    expect chores_of(di) == [("review", id)]
    expect leader().post_call(Server.suggestions.for_paper(id)).contains(id_of(di))

    for stage in ["added", "taken off", "restarted"] {
      match stage {
        "added" => set_authors(ann, first_id, [ann, di])
        "taken off" => set_authors(ann, first_id, [ann])
        else => {
          kill()
          start([])
        }
      }

      expect write_review(di, id, [:samples]) fails e
        and e.message
          == "You can't review this paper, since you've been an author of an earlier round."
      expect ask_for_review(id, [di]) fails e and e.kind is :invalid
      expect chores_of(di).is_empty()
      expect not leader().post_call(Server.suggestions.for_paper(id)).contains(id_of(di))
      expect not leader().post_call(Server.requests.of_paper(id)).contains(id_of(di))

      // He has no author's rights there.
      expect di.send(Server.reviews.of_paper(id))[0].assessment is none
      expect set_authors(di, id, [ann, di]) fails e and e.kind is :forbidden
      expect submit_paper(di, id) fails e and e.kind is :forbidden
    }
  })
}

fn warnings_on_review_form(member: TestClient, id: Str) -> List<Text> {
  member.open_tab("/papers/{id}/review").texts(css(".alert.warning"))
}

test "each barred person is told why, and an earlier round's author is told of the lock first"
    with test_tabs {
  play(() => {
    (ann, di, ed) = (invited("Ann"), invited("Di"), invited("Ed"))
    first_id = add_paper(ann, "Tin")
    submit_paper(ann, first_id)
    id = try_journal(ann, first_id, "Solar RRL")
    ask_for_review(id, [di])
    set_authors(ann, first_id, [ann, di])

    expect ask_for_review(id, [ann]) fails e
      and e.message == "Ann can't review a paper that they've been an author of."
    expect ask_for_review(id, [di]) fails e
      and e.message == "Di has been an author of an earlier round, so can't review this one."
    barred = "You can't review this paper, since you've been an author of an earlier round."
    expect warnings_on_review_form(di, id) == [barred]
    expect di.send(Server.requests.decline(id)) fails e and e.message == barred

    submit_paper(ann, id)
    expect warnings_on_review_form(ann, id) == ["You can't review your own paper."]
    for member in [di, ed] {
      expect warnings_on_review_form(member, id)
        == ["This paper has been submitted, so its practice reviews are locked."]
    }
  })
}

test "a later round's reviewer isn't made an author, but an earlier round's is" with test_tabs {
  play(() => {
    (ann, di, ed) = (invited("Ann"), invited("Di"), invited("Ed"))
    first_id = add_paper(ann, "Tin")
    write_review(di, first_id, [:samples])
    submit_paper(ann, first_id)
    enter_report(ann, first_id, [:samples])
    var id = try_journal(ann, first_id, "Solar RRL")
    if each(false, true) {
      submit_paper(ann, id)
      id = try_journal(ann, id, "Nature Energy")
    }

    write_review(ed, id, [:figures])
    expect set_authors(ann, first_id, [ann, ed]) fails e
      and e.message
        == "Ed has reviewed a later round of this paper, so can't be one of its authors."
    withdraw_review(ed, id)
    set_authors(ann, first_id, [ann, ed])

    set_authors(ann, id, [ann, di])
    expect tally_of(di) == ["1 catch from 1 tick, on 1 paper"]
  })
}

test "a review of a later round that races being made an author stops it or is refused" {
  play(() => {
    Tin { id, ann, di, .. } = refereed_tin()
    (next_id, adding) = (try_journal(ann, id, "Solar RRL"), setting_authors(ann, id, [ann, di]))
    (is_author, is_reviewer) =
      race(() => ann.post_call(adding), () => di.post_call(saving(next_id, [:samples])))

    expect is_author != is_reviewer
  })
}

test "an earlier author's review that's already saved stays, until he withdraws it" with test_tabs {
  play_on_old_data(() => {
    (ann, di) = (signed_in("Ann"), signed_in("Di"))
    [second, first] = ann.send(Server.papers.list()) else never
    set_title(ann, first.id, "Tin I")
    expect ann.send(Server.papers.list()).map(it => "{it.title} by {it.authors}")
      == ["Tin by Ann", "Tin I by Ann, Di"]
    expect ann.send(Server.reviews.of_paper(second.id))[0].assessment?.has(:samples) == true
    give_answer(ann, second.id, "Di", :samples, :fixed)

    expect write_review(di, second.id, [:figures]) fails e and e.kind is :forbidden
    tab = di.open_tab("/papers/{second.id}")
    tab.click("Change your review")
    expect tab.has_text(css(".alert"), "an earlier round") and not tab.is_visible("Save review")
    tab.click("Withdraw")
    tab.click("Withdraw it")
    expect ann.send(Server.reviews.of_paper(second.id)).is_empty()
    expect tab.address() == "/papers/{second.id}" and not tab.is_visible("Review this paper")
  })
}

// ## Through the page

const journal_field = "Next journal (optional)"

fn begin_trying(member: TestClient, id: Str, journal: Str) -> BrowserTab {
  tab = member.open_tab("/papers/{id}")
  tab.click("Change this paper")
  tab.click("Try another journal")
  tab.type(journal_field, journal)
  tab
}

fn links_on(tab: BrowserTab) -> List<Text> { tab.texts(css(".rounds a")) }

fn menu_on(tab: BrowserTab) -> List<Text> {
  tab.click("Change this paper")
  items = tab.texts(css("[role=menuitem]"))
  tab.press("escape")
  items
}

test "an author tries another journal, and each page links to the other" with test_tabs {
  play(() => {
    Tin { id, bo, cy, .. } = refereed_tin()
    tab = begin_trying(bo, id, "Solar RRL")
    tab.click("Start the draft")
    expect tab.address() == "/papers/{bo.send(Server.papers.list())[0].id}"
    expect tab.texts(css("h1")) == ["Tin"] and tab.is_visible("By Ann and Bo")
    expect tab.texts(css(".about .prose, .facts dd")) == ["Tin stays tin.", "Solar RRL"]
    expect tab.attribute("Open the manuscript", "href") == "https://example.com/tin.pdf"
    expect tab.is_visible("Nobody has been asked yet.") and links_on(tab) == ["Earlier: Joule"]
    expect menu_on(tab) == ["Edit the details", "Delete the draft"]

    tab.click("Earlier: Joule")
    expect tab.address() == "/papers/{id}" and links_on(tab) == ["Next: Solar RRL"]
    expect menu_on(tab) == ["Edit the details"]
    tab.click("Next: Solar RRL")
    expect links_on(tab) == ["Earlier: Joule"]
    tab.click("Papers")
    expect tab.texts(css(".titled a")) == ["Tin", "Tin"]
    expect tally_of(cy) == ["1 catch from 2 ticks, 1 headed off, on 1 paper"]
  })
}

test "a leader may leave the journal blank, and the link follows its name" with test_tabs {
  play(() => {
    Tin { id, ann, cy, .. } = refereed_tin()
    cys = cy.open_tab("/papers/{id}")
    expect not cys.is_visible("Change this paper") and links_on(cys).is_empty()

    lenas = begin_trying(leader(), id, "x".repeat(101))
    lenas.click("Start the draft")
    expect lenas.is_visible("Keep the journal's name to 100 characters.")
    lenas.type(journal_field, each("", "  "))
    lenas.click("Start the draft")
    wait(5s)
    expect lenas.is_visible("By Ann and Bo") and links_on(cys) == ["Next: no journal named"]

    anns = ann.open_tab("{lenas.address()}/edit")
    anns.type("Journal", "Solar RRL")
    anns.click("Save")
    wait(5s)
    expect links_on(cys) == ["Next: Solar RRL"]
  })
}

test "whoever is second is told, and can try again once that draft is deleted" with test_tabs {
  play(() => {
    Tin { id, ann, bo, .. } = refereed_tin()
    (anns, bos) = (begin_trying(ann, id, "Solar RRL"), begin_trying(bo, id, "Nature Energy"))
    anns.click("Start the draft")
    wait(each(0s, 5s))
    bos.click("Start the draft")
    expect bos.is_visible("This paper already has a next round.")
    expect bos.value(journal_field) == "Nature Energy" and bo.send(Server.papers.list()).size == 2
    bos.click("Cancel")

    anns.click("Change this paper")
    anns.click("Delete the draft")
    anns.click("Delete")
    wait(5s)
    expect links_on(bos).is_empty() and menu_on(bos) == ["Edit the details", "Try another journal"]
  })
}

test "one draft is opened, whatever the network does" with test_tabs {
  play(() => {
    Tin { id, ann, .. } = refereed_tin()
    tab = begin_trying(ann, id, "Solar RRL")
    tab.set_network(each(:lost_request(1), :lost_reply(1)))
    tab.click("Start the draft")
    wait(45s)
    expect links_on(tab) == ["Earlier: Joule"] and ann.send(Server.papers.list()).size == 2
  })
}

test "a next round is reviewed and scored by itself, and can have a next of its own"
    with test_tabs {
  play(() => {
    Tin { id, ann, cy, .. } = refereed_tin()
    next_id = try_journal(ann, id, "Solar RRL")
    form = cy.open_tab("/papers/{next_id}/review")
    expect form.is_visible("0 weaknesses ticked")
    for label in ["Too few samples", Weakness.controls.label, "Save review"] { form.click(label) }
    expect_to_do([ann], ["2 ticks are unanswered", "Tin"])
    submit_paper(ann, next_id)
    enter_report(ann, next_id, [:controls, :figures])
    expect tally_of(cy) == ["2 catches from 4 ticks, 1 headed off, on 2 papers"]
    spots = ann.send(Server.blind_spots.overview()).spots
    expect spots.flat_map(spot => spot.missed_on.map(paper => (spot.weakness, copy paper.id)))
      == [(Weakness.figures, next_id)]

    tab = begin_trying(ann, next_id, "Nature Energy")
    tab.click("Start the draft")
    tab.click("Earlier: Solar RRL")
    expect links_on(tab) == ["Earlier: Joule", "Next: Nature Energy"]
  })
}

test "links to journals with the longest names fit on a phone" with test_tabs {
  play(() => {
    tin = refereed_tin()
    (ann, journal) = (tin.ann, "W".repeat(100))
    var id = tin.id
    for _ in 0..3 {
      id = try_journal(ann, id, journal)
      submit_paper(ann, id)
    }

    tab = ann.open_tab("/papers/{id}")
    tab.resize(360, 740)
    tab.click("Earlier: {journal}")
    expect links_on(tab).size == 2 and not tab.overflows_horizontally(css("html"))
  })
}
