// worked_example.tests has the catches that these tests go by. Bo and Cy have the most, but of the
// same two kinds. Di has one catch, of a third kind.
import test_tabs { css, role }
import server/scenarios { checkpoint, wait }
import ./account { id_of, leader }
import ./invitations { accept_invitation, invited, invitee_id }
import ./main { play }
import ./papers { add_paper, set_authors, submit_paper }
import ./reports { enter_report }
import ./reviews { write_review }
import ./worked_example { worked_example }
import ./blind_spots
import ./people

with scenarios

pub fn names_in(suggestion: Suggestion) -> List<Text> {
  suggestion.pairs.map(pair => "{pair.first.colleague.name} {pair.second.colleague.name}")
}

test "the leader is shown the pair that covers the most kinds, and why" with test_tabs {
  play(() => {
    tab = leader().open_tab("/papers/{add_paper(worked_example().ann, "Next")}")
    expect tab.texts(css(".suggestion h2")) == ["Bo and Di"]
    expect tab.texts(css(".suggestion hgroup b")) == ["3 of the 5 kinds"]
    expect tab.has_text(css(".shares .first"), "Bo has caught 2 kinds")
    expect tab.texts(css(".shares small")) == ["3 catches from 5 ticks", "1 catch from 3 ticks"]
    expect tab.texts(css(".panel .first b")) == ["Missing stability tests", "Too few samples"]
    expect tab.texts(css(".panel .second b")) == ["Unsupported mechanism"]
    expect tab.texts(css(".panel .second small")) == ["Di"]
    expect tab.texts(css(".panel .gap b")) == ["Unclear novelty", "Unclear figures"]
    expect tab.texts(css(".ranking span"))
      == ["Bo and Di", "Cy and Di", "Bo and Cy", "Bo and Group leader"]
    expect tab.texts(css(".ranking b")) == ["3 kinds", "3 kinds", "2 kinds", "2 kinds"]

    tab.click(css(".ranking button", showing: "Bo and Cy"))
    expect tab.is_visible("Runner-up") and tab.is_visible("2 kinds caught by both, counted once")
    expect tab.texts(css(".suggestion hgroup b")) == ["2 of the 5 kinds"]
    expect tab.texts(css(".panel .both b")) == ["Missing stability tests", "Too few samples"]
  })
}

test "the best pair can be the last two by name, for catches on the oldest of many papers" {
  play(() => {
    ann = invited("Ann")
    others = ["Bo", "Cy", "Di", "Ed", "Flo", "Gus", "Yan", "Zoe"].map(name => invited(name))
    oldest = add_paper(ann, "Oldest")
    write_review(others[6], oldest, [:controls, :scale])
    write_review(others[7], oldest, [:methods, :figures])
    submit_paper(ann, oldest)
    enter_report(ann, oldest, [:controls, :scale, :methods, :figures])
    for i in 0..12 {
      id = add_paper(ann, "Paper {i}")
      write_review(others[i % 6], id, [:samples])
      submit_paper(ann, id)
      enter_report(ann, id, [:samples])
    }

    expected: List<Text> = ["Yan Zoe", "Bo Yan", "Bo Zoe", "Cy Yan"]
    lena = leader()
    expect names_in(lena.send(Server.suggestions.for_paper(add_paper(ann, "Next")))) == expected
    expect names_in(lena.send(Server.suggestions.for_authors([id_of(ann)]))) == expected
    expect ann.send(Server.blind_spots.overview()).paper_count == 13
  })
}

test "authors, former authors and those who have left aren't suggested" {
  play(() => {
    (group, lena) = (worked_example(), leader())
    id = add_paper(group.ann, "Next", co_authors: [group.bo])
    without_bo: List<Text> = ["Cy Di", "Cy Group leader", "Di Group leader"]
    expect names_in(lena.send(Server.suggestions.for_paper(id))) == without_bo
    set_authors(group.ann, id, [group.ann])
    expect names_in(lena.send(Server.suggestions.for_paper(id))) == without_bo
    lena.send(Server.people.set_has_left(id_of(group.di), true))
    expect names_in(lena.send(Server.suggestions.for_paper(id))) == ["Cy Group leader"]
  })
}

test "someone who is invited isn't suggested until they've joined" with test_tabs {
  play(() => {
    (ann, cy, lena, since) = (invited("Ann"), invited("Cy"), leader(), checkpoint())
    tin = add_paper(ann, "Tin")
    write_review(cy, tin, [:samples])
    submit_paper(ann, tin)
    enter_report(ann, tin, [:samples])
    _ = invitee_id("Aaron")
    address = each("/papers/{add_paper(ann, "Next")}", "/next-pair?authors={id_of(ann)}")
    tab = lena.open_tab(address)
    expect tab.texts(css(".suggestion h2")) == ["Cy and Group leader"]
    expect tab.count(css(".ranking")) == 0

    _ = accept_invitation("Aaron", since)
    wait(5s)
    expect tab.texts(css(".ranking span")) == ["Aaron and Cy", "Cy and Group leader"]
  })
}

test "the leader looks ahead to a paper that hasn't been added" with test_tabs {
  play(() => {
    _ = worked_example()
    tab = leader().open_tab("/next-pair")
    expect tab.texts(css(".suggestion h2")) == ["Bo and Di"]
    tab.type("Leave out its authors, and anyone who is away", "Di")
    tab.click(role(:option, "Di"))
    wait(1s)
    expect tab.texts(css(".suggestion h2")) == ["Bo and Cy"]
    tab.reload()
    expect tab.texts(css(".suggestion h2")) == ["Bo and Cy"]
  })
}

test "no pair is made up when there's nothing to go by" with test_tabs {
  play(() => {
    tab = leader().open_tab("/next-pair")
    expect tab.has_text(css(".empty"), "fewer than two colleagues")
    _ = invited("Ann")
    tab.reload()
    expect tab.has_text(css(".empty"), "nobody who could review this paper has a catch")
  })
}

test "only the leader sees a suggestion, and only for a draft" with test_tabs {
  play(() => {
    ann = worked_example().ann
    id = add_paper(ann, "Next")
    expect ann.open_tab("/papers/{id}").count(css(".suggestion")) == 0
    expect ann.send(Server.suggestions.for_paper(id)) fails e and e.kind is :forbidden
    expect ann.send(Server.suggestions.for_authors([])) fails e and e.kind is :forbidden
    submit_paper(ann, id)
    expect leader().send(Server.suggestions.for_paper(id)) fails e and e.message.contains("locked")
  })
}

test "the suggestion goes quietly when the paper is submitted under the leader's eyes"
    with test_tabs {
  play(() => {
    ann = worked_example().ann
    id = add_paper(ann, "Next")
    tab = leader().open_tab("/papers/{id}")
    submit_paper(ann, id)
    wait(5s)
    expect tab.count(css(".suggestion")) == 0 and tab.is_visible("Reviews locked")
    expect not tab.screen().contains("so its practice reviews are locked")
  })
}
