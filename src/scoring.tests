// What answers earn, as each screen shows it. `reviewed_tin` says who ticked what.
import test_tabs { css }
import server/scenarios { kill, start }
import ./account { id_of, leader }
import ./answers { Tin, answers_for, give_answer, reviewed_tin }
import ./main { play }
import ./papers { add_paper, submit_paper }
import ./reports { enter_report, remove_report }
import ./suggestions

with scenarios

// Cy's samples and figures are fixed, his stability won't be, and Di's tick is unanswered.
pub fn answered_tin() -> Tin {
  tin = reviewed_tin()
  for kind in [Weakness.samples, :figures] { give_answer(tin.ann, tin.id, "Cy", kind, :fixed) }
  give_answer(tin.ann, tin.id, "Cy", :stability, :wont_fix)
  submit_paper(tin.ann, tin.id)
  tin
}

// Cy's and Di's tallies, which have to be the same on the paper's page and in their profiles.
pub fn tallies(tin: Tin) -> List<Text> {
  on_paper = tin.bo.open_tab("/papers/{tin.id}").texts(css(".reviewers small"))
  for i, reviewer in [tin.cy, tin.di] {
    profile = tin.bo.open_tab("/foresight/{id_of(reviewer)}")
    expect profile.texts(css(".summary small")) == ["{on_paper[i]}, on 1 paper"]
  }

  on_paper
}

// Each group's heading on the paper's page, followed by its kinds.
fn groups(tin: Tin) -> List<Text> {
  tin.bo.open_tab("/papers/{tin.id}").texts(css(".verdict, .points h3"))
}

fn nothing_is_headed_off(tin: Tin) -> Bool {
  ["/papers/{tin.id}", "/foresight/{id_of(tin.cy)}"].all(
    address => not tin.bo.open_tab(address).screen().contains("eaded off")
  )
}

test "a fixed tick is headed off if the report doesn't raise it, and is a catch if it does"
    with test_tabs {
  play(() => {
    tin = answered_tin()
    expect nothing_is_headed_off(tin)
    enter_report(tin.ann, tin.id, [:stability, :figures])
    expect tallies(tin) == ["2 catches from 3 ticks, 1 headed off", "0 catches from 1 tick"]
    expect groups(tin) == [
      "Caught in practice",
      "Missing stability tests",
      "Unclear figures",
      "Headed off",
      "Too few samples",
    ]
    expect tin.di.open_tab("/papers/{tin.id}").texts(css(".answer b"))
      == ["Won't fix", "Fixed", "Fixed"]

    tab = tin.di.open_tab("/foresight")
    expect tab.has_text(css("main > hgroup"), "A tick is headed off if")
    expect tab.texts(css(".summary small"))
      == ["2 catches from 3 ticks, 1 headed off, on 1 paper", "0 catches from 1 tick, on 1 paper"]
    tab.click("Cy")
    expect tab.texts(css(".headed-off-kinds span")) == ["Too few samples", "1 paper"]
    expect tab.texts(css(".reviewed .success")) == ["Headed off: Too few samples"]

    next = leader().open_tab("/papers/{add_paper(tin.ann, "Next")}")
    expect next.texts(css(".shares small")).has("2 catches from 3 ticks, 1 headed off")
  })
}

test "what's headed off follows a corrected report, a restart and a removed report" with test_tabs {
  play(() => {
    tin = answered_tin()
    enter_report(tin.ann, tin.id, [:stability, :figures])
    enter_report(tin.ann, tin.id, [:samples])
    if each(false, true) {
      kill()
      start([])
    }

    expect tallies(tin) == ["1 catch from 3 ticks, 1 headed off", "1 catch from 1 tick"]
    expect groups(tin) == [
      "Caught in practice", "Too few samples", "Headed off", "Unclear figures",
      "Ticked, but not raised by the referees", "Missing stability tests",
    ]

    remove_report(tin.ann, tin.id)
    expect nothing_is_headed_off(tin) and answers_for(tin.di, tin.id).size == 3
  })
}

test "ticks that are headed off get nobody suggested" with test_tabs {
  play(() => {
    tin = reviewed_tin()
    for kind in [Weakness.stability, :samples, :figures] {
      give_answer(tin.ann, tin.id, "Cy", kind, :fixed)
    }

    give_answer(tin.ann, tin.id, "Di", :samples, :fixed)
    submit_paper(tin.ann, tin.id)
    enter_report(tin.ann, tin.id, [])
    expect tallies(tin)
      == ["0 catches from 3 ticks, 3 headed off", "0 catches from 1 tick, 1 headed off"]
    expect tin.bo.open_tab("/foresight/{id_of(tin.cy)}").count(css(".headed-off-kinds li")) == 3
    expect leader().send(Server.suggestions.for_paper(add_paper(tin.ann, "Next"))).pairs.is_empty()
  })
}

test "a tally that wraps keeps each number on the same line as its words" with test_tabs {
  set_time_limit(2m)
  play(() => {
    tin = answered_tin()
    enter_report(tin.ann, tin.id, [:samples])
    tab = leader().open_tab("/")
    for (address, tally) in [
      ("/papers/{tin.id}", ".reviewers small"),
      ("/papers/{add_paper(tin.ann, "Next")}", ".shares small"),
      ("/foresight", ".summary small"),
    ] {
      tab.visit(address)
      expect tab.texts(css("{tally} span"))[..3] == ["1 catch", "from 3 ticks", "1 headed off"]
      for width in [320, 360, 1200] {
        tab.resize(width, 740)
        heights = tab.bounding_boxes(css("{tally} span")).map(box => box.height)
        expect heights.all(height => height < 1.5 * heights[0])
      }
    }
  })
}
