import test_tabs { css }
import server/scenarios
import ./account { id_of, leader }
import ./invitations { invited }
import ./main { play }
import ./worked_example { worked_example }
import ./people

with scenarios

test "each colleague's card counts only catches on the same paper" with test_tabs {
  play(() => {
    tab = worked_example().ann.open_tab("/foresight")
    expect tab.texts(css(".cards h2")) == ["Bo", "Cy", "Di"]
    expect tab.texts(css(".summary b")) == ["2 kinds caught", "2 kinds caught", "1 kind caught"]
    expect tab.texts(css(".summary small")) == [
      "3 catches from 5 ticks, on 3 papers",
      "3 catches from 4 ticks, on 2 papers",
      "1 catch from 3 ticks, on 2 papers",
    ]
    expect tab.texts(css(".cards li:first-child .badge"))
      == ["Missing stability tests", "Too few samples"]
    expect tab.attribute(css(".cards li:last-child .lit"), "data-tip") == "Unsupported mechanism"
    expect tab.is_visible("No refereed reviews yet: Ann and Group leader.")
  })
}

test "the table has each colleague's catches out of their chances" with test_tabs {
  play(() => {
    tab = worked_example().ann.open_tab("/foresight")
    expect tab.texts(css(".heat-map thead th")) == ["Weakness", "Bo", "Cy", "Di"]
    expect tab.texts(css(".heat")).chunks(3).map(row => row.join(", ")) == [
      "2 of 2, 2 of 2, 0 of 2",  // stability
      "1 of 2, 1 of 1, 0 of 1",  // samples
      "0 of 1, 0 of 1, 1 of 1",  // mechanism
      "0 of 2, 0 of 2, 0 of 2",  // novelty
      "0 of 1, –, –",            // figures
    ]
    expect tab.has_text(css(".heat-map tbody"), "Unclear figures")
    expect tab.count(css(".level-3")) == 4 and tab.count(css(".level-2")) == 1
  })
}

test "the table's dash is explained without a mouse" with test_tabs {
  play(() => {
    tab = worked_example().ann.open_tab("/foresight")
    expect tab.has_text(css("section hgroup"), "“–” means that it was never raised on a paper")
  })
}

test "a profile traces each catch and miss to its paper" with test_tabs {
  play(() => {
    tab = worked_example().ann.open_tab("/foresight")
    tab.click("Bo")
    expect tab.texts(css(".scores .kind"))[..2] == ["Missing stability tests", "Too few samples"]
    expect tab.texts(css(".scores .count")) == ["2 of 2", "1 of 2", "0 of 1", "0 of 1", "0 of 2"]
    for part in [".scores li:nth-child(2) .caught", ".scores li:nth-child(2) .other"] {
      expect tab.attribute(css(part), "style")?.contains(" 50%") == true
    }

    expect tab.texts(css(".reviewed a")) == ["Dye", "Lead", "Tin"]
    expect tab.texts(css("li:first-child .reviewed .caught")).is_empty()
    expect tab.texts(css("li:last-child .reviewed .caught"))
      == ["Missing stability tests", "Too few samples"]
    expect tab.texts(css("li:last-child .reviewed .missed")) == ["Unclear novelty"]
  })
}

test "someone who has left keeps their record, and comes last" {
  play(() => {
    group = worked_example()
    for id in [id_of(group.ann), id_of(group.bo)] {
      leader().send(Server.people.set_has_left(id, true))
    }

    records = group.cy.send(Server.foresight.everyone())
    expect records.map(it => "{it.colleague.name} {it.catches}")
      == ["Cy 3", "Di 1", "Group leader 0", "Bo 3"]
  })
}

test "the screens make sense before anything has been refereed" with test_tabs {
  play(() => {
    ann = invited("Ann")
    expect ann.open_tab("/foresight").has_text(css(".empty"), "This fills in")
    expect ann.open_tab("/foresight/{id_of(ann)}").has_text(css(".empty"), "refereed yet")
    expect ann.open_tab("/foresight/nobody").is_visible("There's nobody like that in the group.")
  })
}
