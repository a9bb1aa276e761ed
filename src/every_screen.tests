// What has to be true of every screen.
import test_tabs { css }
import server/scenarios
import ./account { id_of, leader }
import ./busy_lab { Lab, busy_lab }
import ./main { play }

fn addresses_in(lab: Lab) -> List<Text> {
  [
    "/",
    "/papers/new",
    "/papers/{lab.refereed}",
    "/papers/{lab.fresh}",
    "/papers/{lab.fresh}/review",
    "/foresight",
    "/foresight/{id_of(lab.members[1])}",
    "/blind-spots",
    "/next-pair",
    "/people",
    "/account",
  ]
}

test "no screen is wider than a phone" with scenarios, test_tabs {
  set_time_limit(3m)
  play(() => {
    lab = busy_lab()
    tab = leader().open_tab("/")
    tab.resize(360, 740)
    for address in addresses_in(lab) {
      tab.visit(address)
      expect not tab.overflows_horizontally(css("html"))
    }
  })
}

// A panel's tips are the checklist's own words, which the profiles and the review form spell out.
test "no tooltip outside a panel is out of the keyboard's reach" with scenarios, test_tabs {
  set_time_limit(3m)
  play(() => {
    lab = busy_lab()
    tab = leader().open_tab("/")
    for address in addresses_in(lab) {
      tab.visit(address)
      out_of_reach = tab.count(css("[data-tip]:not(.panel *, a, button, [tabindex])"))
      expect (address, out_of_reach) == (address, 0)
    }
  })
}
