import test_tabs { css }
import server/scenarios { becomes_true, kill, start }
import ./account { leader }
import ./answers { Tin, give_answer, reviewed_tin }
import ./invitations { invited }
import ./main { play }
import ./papers { add_paper, submit_paper }
import ./reports { enter_report }
import ./scoring { answered_tin, tallies }
import ./worked_example { worked_example }

with scenarios

test "the kinds that everyone missed come first" with test_tabs {
  play(() => {
    tab = worked_example().di.open_tab("/blind-spots")
    expect tab.texts(css(".stats dd"))
      == ["4", "9", "4", "50% of those on reviewed papers", "4", "0", "These count as foreseen"]
    expect tab.texts(css(".kind b")) == [
      "Unclear novelty",
      "Unclear figures",
      "Too few samples",
      "Unsupported mechanism",
      "Missing stability tests",
    ]
    expect tab.texts(css(".count"))
      == ["Missed 2 of 2", "Missed 1 of 1", "Missed 1 of 2", "Missed 0 of 1", "Missed 0 of 2"]
    expect tab.count(css(".badge", text: "Never caught")) == 2

    tab.click(css("summary", showing: "Unclear novelty"))
    expect tab.texts(css("details[open] a")) == ["Lead", "Tin"]
  })
}

test "each bar is as long as its count, on one scale" with test_tabs {
  play(() => {
    tab = worked_example().di.open_tab("/blind-spots")
    for (part, width) in [
      ("details:first-child .missed", "67%"),
      ("details:nth-child(3) .missed", "33%"),
      ("details:last-child .caught", "67%"),
      ("details:last-child .other", "33%"),
    ] {
      expect tab.attribute(css(part), "style")?.contains(width) == true
    }
  })
}

test "a corrected report shows on a screen that's already open" with test_tabs {
  play(() => {
    group = worked_example()
    tab = group.bo.open_tab("/blind-spots")
    enter_report(group.ann, group.tin_id, [:stability, :samples, :figures])
    expect becomes_true(5s, () => tab.is_visible("63% of those on reviewed papers"))
  })
}

test "the next paper's author and reviewers are warned of what's usually missed" with test_tabs {
  play(() => {
    group = worked_example()
    address = "/papers/{add_paper(group.ann, "Next")}"
    expect group.ann.open_tab(address).texts(css(".often-missed b"))
      == ["Unclear novelty", "Unclear figures"]
    expect group.bo.open_tab("{address}/review").texts(css("label:has(.badge) b"))
      == ["Unclear novelty", "Unclear figures"]
  })
}

test "a new group is told what will appear" with test_tabs {
  play(() => {
    expect invited("Ann").open_tab("/blind-spots").has_text(css(".empty"), "referees' report")
  })
}

test "what's raised on a paper that nobody reviewed is no blind spot" with test_tabs {
  play(() => {
    ann = invited("Ann")
    id = add_paper(ann, "Tin")
    submit_paper(ann, id)
    enter_report(ann, id, [])
    tab = ann.open_tab("/blind-spots")
    expect tab.is_visible("So far, no referee has raised anything on the checklist.")

    enter_report(ann, id, [:samples])
    tab.reload()
    expect tab.texts(css(".stats > div > *")) == [
      "Papers refereed", "1", "Weaknesses raised", "1", "Foreseen", "0", "Missed by everyone", "0",
      "Warned, but not fixed", "0", "These count as foreseen",
    ]
    expect tab.texts(css(".kind > *, .count")) == ["Too few samples", "Not reviewed"]

    address = "/papers/{add_paper(ann, "Lead")}"
    expect not ann.open_tab(address).is_visible("Check before it goes")
    expect not leader().open_tab("{address}/review").is_visible("Often missed")
  })
}

test "no more than three blind spots are pointed out" {
  play(() => {
    group = worked_example()
    enter_report(group.ann, group.tin_id, [:novelty, :controls, :scale])
    expect group.bo.send(Server.blind_spots.worst()) == [:novelty, :samples, :controls]
  })
}

// The totals of "Foreseen" and of "Warned, but not fixed".
fn foreseen_and_unfixed(tin: Tin) -> List<Text> {
  tin.di.open_tab("/blind-spots").texts(css(".stats > :is(:nth-child(3), :last-child) dt + dd"))
}

test "a warning that was turned down is listed under its kind, and is still foreseen"
    with test_tabs {
  play(() => {
    tin = answered_tin()
    enter_report(tin.ann, tin.id, [:stability, :figures])
    expect foreseen_and_unfixed(tin) == ["2", "1"]
    tab = tin.di.open_tab("/blind-spots")
    expect tab.texts(css(".kind:has(.warning) > *")) == ["Missing stability tests", "1 not fixed"]
    tab.click(css("summary", showing: "Missing stability tests"))
    expect tab.texts(css("details[open] li")) == ["Warned, but not fixed, on Tin"]
    tab.click(css("summary", showing: "Unclear figures"))
    expect tab.count(css("details[open] li")) == 0

    enter_report(tin.ann, tin.id, [:samples])
    expect foreseen_and_unfixed(tin) == ["1", "0"]
    kill()
    start([])
    expect foreseen_and_unfixed(tin) == ["1", "0"]
  })
}

test "a kind isn't unfixed if any of its ticks was answered Fixed" with test_tabs {
  play(() => {
    (tin, is_fixed) = (reviewed_tin(), each(true, false))
    give_answer(tin.ann, tin.id, "Cy", :samples, :disagree)
    if is_fixed { give_answer(tin.ann, tin.id, "Di", :samples, :fixed) }
    submit_paper(tin.ann, tin.id)
    enter_report(tin.ann, tin.id, [:samples])
    expect tallies(tin) == ["1 catch from 3 ticks", "1 catch from 1 tick"]
    expect foreseen_and_unfixed(tin) == ["1", if is_fixed { "0" } else { "1" }]
  })
}
