import test_tabs { css }
import server/scenarios { TestClient }
import ../share/details { Details }
import ../share/weaknesses { Weakness }
import ./account { id_of, leader }
import ./answers { Tin, clear_answer, give_answer, reviewed_tin }
import ./invitations { invited }
import ./main { play }
import ./papers { add_paper, submit_paper }
import ./requests { ask_for_review }
import ./reviews { write_review }
import ./worked_example { worked_example }

with scenarios

fn titles_for(member: TestClient) -> List<Text> {
  member.send(Server.to_do.mine()).map(item => item.title)
}

test "reviews are listed by when they're wanted, and a late one can still be given" with test_tabs {
  play(() => {
    (ann, bo) = (invited("Ann"), invited("Bo"))
    ids = [("Sometime", ""), ("Today", "2027-03-01"), ("Late", "2027-02-28")].map(
      ((title, day)) => {
        details = Details { title, author_ids: [id_of(ann)], reviews_due: time.Date.parse(day) }
        ann.send(Server.papers.add(details))
      }
    )
    for id in ids { ask_for_review(id, [bo]) }

    tab = bo.open_tab("/")
    expect tab.texts(css(".to-do a")) == ["Late", "Today", "Sometime"]
    expect tab.texts(css(".to-do small"))
      == ["Overdue since Feb 28, 2027", "Reviews wanted by Mar 1, 2027"]

    write_review(bo, ids[2], [])
    bo.send(Server.requests.decline(ids[1]))
    expect titles_for(bo) == ["Sometime"] and titles_for(ann).is_empty()
  })
}

test "each author has a draft to do until all of its ticks are answered" with test_tabs {
  play(() => {
    Tin { id, ann, bo, cy, di } = reviewed_tin()
    for other in [cy, di, leader()] { expect titles_for(other).is_empty() }
    expect_to_do([ann, bo], ["4 ticks are unanswered", "Tin"])
    give_answer(ann, id, "Cy", :samples, :fixed, note: "Added 24 cells")
    expect_to_do([ann, bo], ["3 ticks are unanswered", "Tin"])
    clear_answer(bo, id, "Cy", :samples)
    expect_to_do([ann, bo], ["4 ticks are unanswered", "Tin"])

    for kind in [Weakness.stability, :samples, :figures] {
      give_answer(bo, id, "Cy", kind, :disagree)
    }

    give_answer(ann, id, "Di", :samples, :wont_fix)
    expect_to_do([ann, bo], [])
    write_review(di, id, [:samples, :novelty])
    expect_to_do([ann, bo], ["1 tick is unanswered", "Tin"])
    submit_paper(ann, id)
    expect_to_do([ann, bo], ["Heard from the referees?", "Tin"])
  })
}

pub fn expect_to_do(members: [TestClient], texts: List<Text>) {
  for member in members {
    expect member.open_tab("/").texts(css(".to-do b, .to-do a, .to-do small")) == texts
  }
}

test "the leader is reminded of a draft until it has two reviewers lined up" {
  play(() => {
    (ann, bo, cy, lena) = (invited("Ann"), invited("Bo"), invited("Cy"), leader())
    id = add_paper(ann, "Tin")
    ask_for_review(id, [bo])
    write_review(bo, id, [])
    expect titles_for(lena) == ["Tin"]
    ask_for_review(id, [cy])
    expect titles_for(lena).is_empty()
    cy.send(Server.requests.decline(id))
    expect titles_for(lena) == ["Tin"]
  })
}

test "the first screen has an author's missing reports, and how each paper stands" with test_tabs {
  play(() => {
    tab = worked_example().ann.open_tab("/")
    expect tab.texts(css(".to-do b")) == ["1 tick is unanswered", "Heard from the referees?"]
    expect tab.texts(css(".to-do a")) == ["Draft", "Waiting"]
    expect tab.texts(css(".titled a")) == ["Draft", "Waiting", "Zinc", "Dye", "Lead", "Tin"]
    expect tab.texts(css("tbody .badge"))[..3]
      == ["Practice review", "With the journal", "Refereed"]
    expect tab.texts(css(".review-count")) == ["1", "1", "0", "1", "3", "3"]
    expect tab.texts(css(".foreseen")) == ["0 of 2", "2 of 3", "2 of 3"]
    expect tab.attribute(css("tr:last-child .bar .caught"), "style")?.contains("67%") == true
  })
}
