import test_tabs { css }
import server/scenarios
import ./main { play }
import ./people { invited }

with scenarios

test "papers are listed with the newest first" with test_tabs {
  play(() => {
    tab = invited("ann").open_tab("/")
    for title in ["Tin", "Lead"] {
      tab.type("Title", title)
      tab.click("Add paper")
    }

    expect tab.texts(css("li")) == ["Lead", "Tin"]
  })
}
