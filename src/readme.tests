// Plays the example in README.md, step by step and in one browser.
import test_tabs { BrowserTab, css, open_tab }
import server/scenarios { checkpoint, wait }
import ./account { address_of, mailed_code, sign_in_by_form }
import ./invitations { invite_by_form }
import ./main { play }

fn add_by_form(tab: BrowserTab, title: Str) {
  tab.click("Papers")
  tab.click("Add a paper")
  tab.type("Title", title)
  tab.click("Add paper")
}

fn click_each(tab: BrowserTab, labels: [Str]) {
  for label in labels { tab.click(label) }
}

test "a new group gets to its first suggested pair" with scenarios, test_tabs {
  set_time_limit(2m)
  play(() => {
    (tab, since) = (open_tab("/"), checkpoint())
    sign_in_by_form(tab, "Lena", "a-password")
    tab.click("People")
    for name in ["Ann", "Bo"] { invite_by_form(tab, name, address_of(name)) }
    add_by_form(tab, "Tin")

    for (name, weakness) in [("Ann", "Too few samples"), ("Bo", "Unclear figures")] {
      tab.visit("/reset#{mailed_code(name, since)}")
      tab.type("Password", "a-password")
      click_each(tab, ["Set password", "Sign in with it"])
      sign_in_by_form(tab, name, "a-password")
      tab.click(css(".titled a", text: "Tin"))
      click_each(tab, ["Review this paper", weakness, "Save review"])
    }

    tab.click("Sign out")
    sign_in_by_form(tab, "Lena", "a-password")
    tab.click(css(".titled a", text: "Tin"))
    click_each(tab, ["Mark as submitted", "Submit and lock", "Enter the referees' report"])
    click_each(tab, ["Too few samples", "Unclear figures", "Unclear novelty", "Save report"])
    expect tab.texts(css(".reviewers small")) == ["1 catch from 1 tick", "1 catch from 1 tick"]

    add_by_form(tab, "Lead")
    expect tab.texts(css(".suggestion hgroup :is(h2, b)")) == ["Ann and Bo", "2 of the 3 kinds"]
    since_asking = checkpoint()
    tab.click("Ask Ann and Bo")
    wait(1m)
    expect since_asking.outgoing_calls("MAIL").size == 2

    tab.click("Foresight")
    expect tab.texts(css(".cards :is(h2, .badge)"))
      == ["Ann", "Too few samples", "Bo", "Unclear figures"]
    tab.click("Blind spots")
    expect tab.texts(css(".kind:has(.danger) > *")) == ["Unclear novelty", "Never caught"]
  })
}
