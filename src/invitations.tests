import calls { ExportCall }
import test_tabs { BrowserTab, css }
import server/saved_state
import server/scenarios { Checkpoint, TestClient, anonymous, checkpoint, kill, start, wait }
import ./account { address_of, id_of, leader, code_in, code_sent_to, mailed_code, signed_in }
import ./main { play }
import ./old_data { old_code_for_zed, play_on_old_data }
import ./papers { add_paper, set_authors, submit_paper }
import ./people { Standing }
import ./races { race }
import ./reviews { write_review }
import ./colleagues
import ./requests
import ./reset
import ./to_do

with scenarios

// Returns someone whom the leader has invited, and who has chosen a password.
pub fn invited(name: Str, role: Role = :member) -> TestClient {
  (lena, since) = (leader(), checkpoint())
  lena.send(Server.people.invite(name, address_of(name), role))
  accept_invitation(name, since)
}

pub fn accept_invitation(name: Str, since: Checkpoint) -> TestClient {
  expect lets_in(mailed_code(name, since))
  signed_in(name)
}

// The call that accepts an invitation by the code in its link.
fn accepting(code: Str) -> ExportCall<()> { Server.reset.set_password(code, "a-password") }

// Accepts the invitation, or returns false if its link is dead.
pub fn lets_in(code: Str) -> Bool {
  anonymous().send(accepting(code)) catch refusal {
    expect refusal.code == "bad-link"
    return false
  }

  true
}

// Returns the id of someone whom the leader has invited, and who hasn't used their link.
pub fn invitee_id(name: Str, address: Str? = none) -> Text {
  lena = leader()
  lena.send(Server.people.invite(name, address else address_of(name), :member))
  id_named(lena, name)
}

// Finds someone in a leader's list of people.
pub fn id_named(office: TestClient, name: Str) -> Text {
  office.send(Server.people.list()).first_where(it => it.name == name)?.id else never
}

pub fn invite_by_form(office: BrowserTab, name: Str, address: Str) {
  office.type("Their name", name)
  office.type("Their email", address)
  office.click("Invite")
}

// Returns the code in the link that this call has mailed to `address`.
fn link_from(sender: TestClient, address: Str, sending: ExportCall<()>) -> Text {
  since = checkpoint()
  sender.send(sending)
  code_sent_to(address, since)
}

// ## Withdrawing an invitation

test "a withdrawn invitation's link stops working" {
  play(() => {
    (lena, since) = (leader(), checkpoint())
    lena.send(Server.people.invite("Ann", "ann@example.com", :member))
    code = mailed_code("Ann", since)
    for account in lena.send(Server.people.list()) {
      if account.standing is :invited { lena.send(Server.people.withdraw(account.id)) }
    }

    expect not lets_in(code)
  })
}

test "a withdrawn invitee is off the list, and gets in only by a new invitation" {
  play(() => {
    (lena, since) = (leader(), checkpoint())
    lena.send(Server.people.invite("Ann", "ann@example.com", :leader))
    old_code = mailed_code("Ann", since)
    lena.send(Server.people.withdraw(lena.send(Server.people.list())[1].id))
    expect lena.send(Server.people.list()).map(account => account.name) == ["Group leader"]

    wait(1h)
    since_withdrawal = checkpoint()
    anonymous().send(Server.reset.send_link("ann@example.com"))
    wait(1m)
    expect since_withdrawal.outgoing_calls("MAIL").is_empty()

    lena.send(Server.people.invite("Ann", "ann@example.com", :member))
    expect not lets_in(old_code)
    expect not accept_invitation("Ann", since_withdrawal).send(Server.account.me()).is_leader
  })
}

test "withdrawing doesn't shut out a member, and inviting doesn't bring back a leaver" {
  play(() => {
    (lena, ann) = (leader(), invited("Ann"))
    expect lena.send(Server.people.withdraw(id_of(ann))) fails e
      and e.message == "They've already accepted their invitation."
    lena.send(Server.people.set_has_left(id_of(ann), true))
    expect lena.send(Server.people.invite("Ann", "ann@example.com", :member)) fails e
      and e.code == "taken"
  })
}

test "a co-author whose invitation is withdrawn and sent again is still an author" {
  play(() => {
    (ann, bo_id) = (invited("Ann"), invitee_id("Bo"))
    id = add_paper(ann, "Tin", other_ids: [bo_id])
    leader().send(Server.people.withdraw(bo_id))
    bo = invited("Bo")
    expect write_review(bo, id, [:samples]) fails e
      and e.message == "You can't review your own paper."
    submit_paper(bo, id)
  })
}

test "an invitee whose account an early release removed is withdrawn, but a made-up id isn't" {
  var db = State {}
  db.people.insert("bo", Person { name: "Bo", has_left: true })
  no_accounts = saved_state.fake_tx("lena", Moment.epoch()).members
  expect db.is_withdrawn(no_accounts, "bo") and not db.is_withdrawn(no_accounts, "nobody")
}

// ## Sending an invitation to another address

test "a former author's invitation goes to another address, and he's still a former author" {
  play(() => {
    (lena, ann, _, since) = (leader(), invited("Ann"), invited("Cy"), checkpoint())
    bo_id = invitee_id("Bo", address: "bo@exmaple.com")
    old_code = code_sent_to("bo@exmaple.com", since)
    (tin, lead) = (add_paper(ann, "Tin", other_ids: [bo_id]), add_paper(ann, "Lead"))
    set_authors(ann, tin, [ann])
    lena.send(Server.requests.ask(lead, [copy bo_id]))

    expect lena.send(Server.people.readdress(bo_id, "cy@example.com")) fails e
      and e.message == "That address is someone else's."
    lena.send(Server.people.readdress(bo_id, "bo@example.com"))
    expect not lets_in(old_code)
    bo = accept_invitation("Bo", since)
    expect bo.send(Server.to_do.mine()).map(it => it.title) == ["Lead"]
    expect write_review(bo, tin, [:samples]) fails e and e.message.contains("you were an author")
    write_review(bo, lead, [:samples])
    expect lena.send(Server.people.readdress(bo_id, "bob@example.com")) fails e
      and e.message == "They've already accepted their invitation."
  })
}

test "an invitation keeps its role at its new address, withdrawn or not" {
  play(() => {
    (lena, since, role) = (leader(), checkpoint(), each(Role.all))
    bo_id = invitee_id("Bo", address: "bo@exmaple.com")
    lena.send(Server.people.set_role(bo_id, role))
    if each(false, true) { lena.send(Server.people.withdraw(bo_id)) }
    lena.send(Server.people.readdress(bo_id, "bo@example.com"))
    me = accept_invitation("Bo", since).send(Server.account.me())
    expect me.id == bo_id and me.is_leader == (role is :leader)
    expect lena.send(Server.colleagues.current()).map(it => it.name) == ["Bo", "Group leader"]
  })
}

test "an invitation whose link has expired gets a new week at its new address" {
  play(() => {
    (bo_id, since) = (invitee_id("Bo", address: "bo@exmaple.com"), checkpoint())
    wait(240h)
    leader().send(Server.people.readdress(bo_id, "bo@example.com"))
    wait(144h)
    expect id_of(accept_invitation("Bo", since)) == bo_id
  })
}

test "mail that's held up doesn't go to the old address" {
  play(() => {
    scenarios.set_peer("smtp", :down)
    bo_id = invitee_id("Bo", address: "bo@exmaple.com")
    leader().send(Server.requests.ask(add_paper(leader(), "Tin"), [copy bo_id]))
    leader().send(Server.people.readdress(bo_id, "bo@example.com"))
    since = checkpoint()
    scenarios.set_peer("smtp", :ok)
    wait(30m)
    expect since.outgoing_calls("MAIL bo@exmaple.com").is_empty()
    expect since.outgoing_calls("MAIL bo@example.com").size == 2
  })
}

test "a refused address leaves the invitation as it was" {
  play(() => {
    (lena, since) = (leader(), checkpoint())
    (bo_id, code) = (invitee_id("Bo"), mailed_code("Bo", since))
    lena.send(Server.people.set_has_left(id_of(invited("Ann")), true))
    lena.send(Server.people.withdraw(invitee_id("Di")))
    lena.send(Server.people.readdress(invitee_id("Ed"), "eddy@example.com"))
    for address in ["LENA@example.com", "ann@example.com", "di@example.com", "eddy@example.com"] {
      expect lena.send(Server.people.readdress(bo_id, address)) fails e
        and e.message == "That address is someone else's."
    }

    for address in ["", "bo", "bo@example.com, cy@example.com"] {
      expect lena.send(Server.people.readdress(bo_id, address)) fails e and e.code == "bad_name"
    }

    expect lets_in(code)
    expect id_of(signed_in("Bo")) == bo_id
  })
}

test "an invitation that's accepted as it's sent elsewhere ends up at just one address" {
  play(() => {
    (lena, since) = (leader(), checkpoint())
    (bo_id, code) = (invitee_id("Bo"), mailed_code("Bo", since))
    (is_accepted, is_moved) = race(
      () => anonymous().post_call(accepting(code)),
      () => lena.post_call(Server.people.readdress(bo_id, "bob@example.com")),
    )

    bo = lena.send(Server.people.list())[1]
    if is_accepted {
      expect not is_moved and bo.email == "bo@example.com" and bo.standing is :active
    } else {
      expect is_moved and bo.email == "bob@example.com" and bo.standing is :invited
    }
  })
}

test "a co-author who is invited again after a typo is refused, and gets his first invitation"
    with test_tabs {
  play(() => {
    (lena, ann, bo_id) = (leader(), invited("Ann"), invitee_id("Bo", address: "bo@exmaple.com"))
    id = add_paper(ann, "Tin", other_ids: [bo_id])
    if each(true, false) { lena.send(Server.people.withdraw(bo_id)) }
    (office, since) = (lena.open_tab("/people"), checkpoint())
    invite_by_form(office, " bo", "bo@example.com")
    expect office.has_text(css(".field-error"), "Someone else has that name.")
    expect office.has_text(css(".offer"), "bo@exmaple.com stops working")
    office.click("Send Bo's invitation to bo@example.com")
    expect office.texts(css("tbody .status")) == ["Active", "Invited", "Active"]
    expect office.count(css(".offer, .field-error")) == 0 and office.value("Their name") == ""

    bo = accept_invitation("Bo", since)
    expect write_review(bo, id, [:samples]) fails e
      and e.message == "You can't review your own paper."
    submit_paper(bo, id)
  })
}

test "the offer is only for an unaccepted invitation, and for what's in the form" with test_tabs {
  play(() => {
    (lena, _, _) = (leader(), invited("Ann"), invitee_id("Bo"))
    lena.send(Server.people.set_has_left(id_of(invited("Cy")), true))
    office = lena.open_tab("/people")
    for name in ["Ann", "Cy"] {
      invite_by_form(office, name, "new@example.com")
      expect office.has_text(css(".field-error"), "Someone else has that name.")
      expect office.count(css(".offer")) == 0
    }

    invite_by_form(office, "Bo", "new@example.com")
    lena.send(Server.people.invite("Di", "new@example.com", :member))
    office.click("Send Bo's invitation to new@example.com")
    expect office.screen().contains("That address is someone else's.")
    expect office.count(css(".offer")) == 1
    office.type("Their email", "newer@example.com")
    expect office.count(css(".offer")) == 0
  })
}

test "a leader corrects an invitee's address from the list of people" with test_tabs {
  play(() => {
    (_, bo_id) = (invited("Cy"), invitee_id("Bo", address: "bo@exmaple.com"))
    (office, since) = (leader().open_tab("/people"), checkpoint())
    office.click("Change Bo")
    office.click("Send to another address")
    office.type("New email", "cy@example.com")
    office.click("Send invitation")
    expect office.is_visible("That address is someone else's.")
    office.type("New email", "bo@example.com")
    office.click("Send invitation")
    expect office.is_visible("bo@example.com") and office.count(css("dialog[open]")) == 0

    expect id_of(accept_invitation("Bo", since)) == bo_id
    office.reload()
    office.click("Change Bo")
    expect not office.is_visible("Send to another address")
  })
}

// ## Invitations from someone who stops being a leader

test "a leader who has left can't get back in by an invitation that he sent" with test_tabs {
  play(() => {
    (lena, max, since) = (leader(), invited("Max", :leader), checkpoint())
    max.send(Server.people.invite("Yan", "yan@example.com", :member))
    _ = accept_invitation("Yan", since)
    zeds =
      link_from(max, "zed@example.com", Server.people.invite("Zed", "zed@example.com", :leader))
    max_id = id_of(max)
    lena.send(Server.people.set_has_left(max_id, true))
    expect not lets_in(zeds)
    expect lena.open_tab("/people").texts(css("tbody .status"))
      == ["Active", "Has left", "Active", "Needs a new link"]
    expect signed_in("Yan").send(Server.account.me()).name == "Yan"

    lena.send(Server.people.set_has_left(max_id, false))
    kill()
    start([])
    expect not lets_in(zeds)
  })
}

test "a leader who is made a member loses just the links that he was the last to send"
    with test_tabs {
  play(() => {
    (lena, max, ann, flo_id) = (
      leader(),
      invited("Max", :leader),
      invited("Ann"),
      invitee_id("Flo", address: "flo@exmaple.com"),
    )
    tin = add_paper(ann, "Tin", other_ids: [flo_id])
    lena.send(Server.requests.ask(add_paper(ann, "Lead"), [copy flo_id]))
    wait(1m)
    flos = link_from(max, "flo@example.com", Server.people.readdress(flo_id, "flo@example.com"))
    inviting_gus = Server.people.invite("Gus", "gus@example.com", :member)
    _ = link_from(max, "gus@example.com", inviting_gus)
    guss = link_from(lena, "gus@example.com", inviting_gus)

    (office, since) = (lena.open_tab("/people"), checkpoint())
    office.click("Change Max")
    office.click("Make a member")
    expect not lets_in(flos)
    expect office.texts(css("tbody .status"))
      == ["Active", "Needs a new link", "Active", "Invited", "Active"]
    expect lets_in(guss)

    office.click("Change Flo")
    office.click("Send a new link")
    expect not office.is_visible("Needs a new link") and not lets_in(flos)
    flo = accept_invitation("Flo", since)
    expect flo.send(Server.to_do.mine()).map(it => it.title) == ["Lead"]
    submit_paper(flo, tin)
  })
}

test "a leader who is made one again has to send a new link, which adds no line of history"
    with test_tabs {
  play(() => {
    (lena, max, ann) = (leader(), invited("Max", :leader), invited("Ann"))
    zeds =
      link_from(max, "zed@example.com", Server.people.invite("Zed", "zed@example.com", :leader))
    tin = add_paper(ann, "Tin", other_ids: [id_named(lena, "Zed")])
    for role in [Role.member, :leader] { lena.send(Server.people.set_role(id_of(max), role)) }

    (office, since) = (max.open_tab("/people"), checkpoint())
    expect office.texts(css("tbody .status")) == ["Active", "Active", "Active", "Needs a new link"]
    expect not lets_in(zeds)
    office.click("Change Zed")
    office.click("Send a new link")
    zed = accept_invitation("Zed", since)
    expect zed.send(Server.account.me()).is_leader
    expect zed.send(Server.paper_history.of_paper(tin)).is_empty()
  })
}

test "an invitation that's sent as its sender is removed lets nobody in" {
  play(() => {
    (lena, max, since) = (leader(), invited("Max", :leader), checkpoint())
    removing = each(
      Server.people.set_has_left(id_of(max), true),
      Server.people.set_role(id_of(max), :member),
    )
    (_, is_removed) = race(
      () => max.post_call(Server.people.invite("Zed", "zed@example.com", :leader)),
      () => lena.post_call(removing),
    )

    wait(1m)
    expect is_removed
    for mail in since.outgoing_calls("MAIL zed@example.com") { expect not lets_in(code_in(mail)) }
  })
}

test "an invitee who accepts as their sender is removed has either joined or needs a new link" {
  play(() => {
    (lena, max) = (leader(), invited("Max", :leader))
    zeds =
      link_from(max, "zed@example.com", Server.people.invite("Zed", "zed@example.com", :member))
    removing = Server.people.set_has_left(id_of(max), true)
    (is_accepted, is_removed) =
      race(() => anonymous().post_call(accepting(zeds)), () => lena.post_call(removing))

    standing = lena.send(Server.people.list())[2].standing
    expect is_removed
      and standing == if is_accepted { Standing.active } else { Standing.needs_link }
  })
}

test "an invitation that an earlier release sent outlasts its sender, until it's sent again" {
  play_on_old_data(() => {
    [_, _, _, max, zed] = leader().send(Server.people.list()) else never
    is_resent = each(false, true)
    code = if is_resent {
      link_from(signed_in("Max"), zed.email, Server.people.readdress(zed.id, zed.email))
    } else {
      old_code_for_zed
    }

    leader().send(Server.people.set_has_left(max.id, true))
    expect lets_in(code) == not is_resent
  })
}
