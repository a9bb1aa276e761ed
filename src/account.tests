// Scenes get their users from `leader` and `signed_in`, and from `invited` in invitations.tests.
import test_tabs { BrowserTab, css, open_tab }
import server/scenarios {
  Checkpoint, OutgoingCall, TestClient, anonymous, as_user, becomes_true, last_as_reply,
}
import ./invitations { invited }
import ./main { play }

// Everyone's address is made from their first name.
pub fn address_of(name: Str) -> Text { "{name.cut(' ').0.lower_ascii()}@example.com" }

// Returns the code in the newest mail to them, which starts with a link that ends in it.
pub fn mailed_code(name: Str, since: Checkpoint) -> Text { code_sent_to(address_of(name), since) }

pub fn code_sent_to(address: Str, since: Checkpoint) -> Text {
  to_them: Text = "MAIL {address}"
  expect becomes_true(20s, () => not since.outgoing_calls(to_them).is_empty())
  code_in(since.outgoing_calls(to_them).last() else never)
}

pub fn code_in(mail: OutgoingCall) -> Text {
  line = copy last_as_reply([mail]).body.lines()[0]
  Text(line.cut('#').1 else line)
}

pub fn signed_in(name: Str) -> TestClient {
  signing_in = Server.account.sign_in(address_of(name), "a-password")
  as_user(name.cut(' ').0).with_login(anonymous().post_call(signing_in))
}

// The settings in `play` add her.
pub fn leader() -> TestClient { signed_in("Lena") }

pub fn id_of(member: TestClient) -> Text { member.send(Server.account.me()).id }

pub fn set_name(member: TestClient, name: Str) {
  _ = member.send(Server.account.rename(Edit.of(member.send(Server.account.me()).name, name)))
}

pub fn sign_in_by_form(tab: BrowserTab, name: Str, password: Str) {
  tab.type("Email", address_of(name))
  tab.type("Password", password)
  tab.click("Sign in")
}

test "signing in takes the right password, which its owner can change" with scenarios, test_tabs {
  play(() => {
    (_, tab) = (invited("Ann"), open_tab("/"))
    sign_in_by_form(tab, "Ann", "a-wrong-one")
    expect tab.is_visible("Those details don't match an account.")
    sign_in_by_form(tab, "Ann", "a-password")
    tab.visit("/account")
    tab.type("Current password", "a-password")
    tab.type("New password", "another-password")
    tab.click("Change password")
    expect tab.is_visible("Your password has been changed.")
  })
}

test "the first leader gives her own name, but not a blank one" with scenarios, test_tabs {
  play(() => {
    tab = leader().open_tab("/account")
    tab.type("Your name", " ")
    tab.click("Save name")
    expect tab.is_visible("Enter a name of up to 100 characters.")
    tab.type("Your name", "Lena Vogt")
    tab.click("Save name")
    expect tab.has_text(css(".shell > header"), "Lena Vogt")
  })
}
