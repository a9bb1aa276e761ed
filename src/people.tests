import test_tabs { css }
import server/scenarios { TestClient, anonymous, checkpoint, wait }
import ../share/details { Details }
import ./account { address_of, id_of, leader, mailed_code, signed_in }
import ./main { play }
import ./papers { submit_paper }
import ./reset
import ./reviews { write_review }
import ./colleagues

// Returns someone whom the leader has invited, and who has chosen a password.
pub fn invited(name: Str, role: Role = :member) -> TestClient {
  (lena, since) = (leader(), checkpoint())
  lena.send(Server.people.invite(name, address_of(name), role))
  anonymous().send(Server.reset.set_password(mailed_code(name, since), "a-password"))
  signed_in(name)
}

// Returns the id of someone whom the leader has invited, and who hasn't used their link.
pub fn invitee_id(name: Str, address: Str? = none) -> Text {
  lena = leader()
  lena.send(Server.people.invite(name, address else address_of(name), :member))
  lena.send(Server.people.list()).first_where(it => it.name == name)?.id else never
}

test "a leader invites another, demotes them, and marks them as having left"
    with scenarios, test_tabs {
  play(() => {
    (office, since) = (leader().open_tab("/people"), checkpoint())
    office.type("Their name", "Ann")
    office.type("Their email", "ann@example.com")
    office.type("Their role", "leader")
    office.click("Invite")
    expect office.texts(css("tbody .status")) == ["Invited", "Active"]
    anonymous().send(Server.reset.set_password(mailed_code("Ann", since), "a-password"))

    ann = signed_in("Ann")
    expect ann.send(Server.people.list()).size == 2
    office.reload()
    office.click("Change Ann")
    office.click("Make a member")
    expect ann.send(Server.people.list()) fails e and e.kind is :forbidden
    office.click("Change Ann")
    office.click("Mark as having left")
    expect ann.send(Server.account.me()) fails e and e.kind is :signed_out
  })
}

test "a member can't invite anyone or give a role" with scenarios {
  play(() => {
    ann = invited("Ann")
    expect ann.send(Server.people.invite("Cy", "cy@example.com", :member)) fails e
      and e.kind is :forbidden
    expect ann.send(Server.people.set_role(id_of(ann), :leader)) fails e and e.kind is :forbidden
  })
}

test "a leader can remove another, even the first, but not themselves" with scenarios {
  play(() => {
    (ann, first) = (invited("Ann", :leader), leader())
    ann.send(Server.people.set_has_left(id_of(first), true))
    expect first.send(Server.people.list()) fails e and e.kind is :signed_out
    expect ann.send(Server.people.set_has_left(id_of(ann), true)) fails e and e.kind is :forbidden
  })
}

test "a withdrawn invitation's link stops working" with scenarios {
  play(() => {
    (lena, since) = (leader(), checkpoint())
    lena.send(Server.people.invite("Ann", "ann@example.com", :member))
    code = mailed_code("Ann", since)
    for account in lena.send(Server.people.list()) {
      if account.standing is :invited { lena.send(Server.people.withdraw(account.id)) }
    }

    expect anonymous().send(Server.reset.set_password(code, "a-password")) fails _
  })
}

test "a withdrawn invitee is off the list, and gets in only by a new invitation" with scenarios {
  play(() => {
    (lena, since) = (leader(), checkpoint())
    lena.send(Server.people.invite("Ann", "ann@example.com", :leader))
    old_code = mailed_code("Ann", since)
    lena.send(Server.people.withdraw(lena.send(Server.people.list())[1].id))
    expect lena.send(Server.people.list()).map(account => account.name) == ["Group leader"]

    wait(1h)
    since_withdrawal = checkpoint()
    anonymous().send(Server.reset.send_link("ann@example.com"))
    wait(1m)
    expect since_withdrawal.outgoing_calls("MAIL").is_empty()

    lena.send(Server.people.invite("Ann", "ann@example.com", :member))
    expect anonymous().send(Server.reset.set_password(old_code, "a-password")) fails _
    anonymous().send(Server.reset.set_password(mailed_code("Ann", since_withdrawal), "a-password"))
    expect not signed_in("Ann").send(Server.account.me()).is_leader
  })
}

test "withdrawing doesn't shut out a member, and inviting doesn't bring back a leaver"
    with scenarios {
  play(() => {
    (lena, ann) = (leader(), invited("Ann"))
    expect lena.send(Server.people.withdraw(id_of(ann))) fails e
      and e.message == "They've already accepted their invitation."
    lena.send(Server.people.set_has_left(id_of(ann), true))
    expect lena.send(Server.people.invite("Ann", "ann@example.com", :member)) fails e
      and e.code == "taken"
  })
}

test "a co-author whose invitation is withdrawn and sent again is still an author" with scenarios {
  play(() => {
    (ann, bo_id) = (invited("Ann"), invitee_id("Bo"))
    id = ann.send(Server.papers.add(Details { title: "Tin", author_ids: [id_of(ann), bo_id] }))
    leader().send(Server.people.withdraw(bo_id))
    bo = invited("Bo")
    expect write_review(bo, id, [:samples]) fails e
      and e.message == "You can't review your own paper."
    submit_paper(bo, id)
  })
}

// The suggestion goes by `Person.has_left`, and signing in goes by the account.
test "whatever a leader does, each address keeps its id, and the colleagues match the accounts"
    with scenarios {
  play(() => {
    (lena, ann) = (leader(), invited("Ann"))
    (id, name) = each((id_of(ann), "Ann"), (invitee_id("Bo"), "Bo"))
    for _ in 0..2 {
      _ = match each("leave", "return", "withdraw", "invite", "invite in capitals") {
        "leave" => lena.post_call(Server.people.set_has_left(id, true))
        "return" => lena.post_call(Server.people.set_has_left(id, false))
        "withdraw" => lena.post_call(Server.people.withdraw(id))
        "invite" => lena.post_call(Server.people.invite(name, address_of(name), :member))
        else => lena.post_call(Server.people.invite(name, address_of(name).upper_ascii(), :member))
      }

      accounts = lena.send(Server.people.list()).filter(it => it.standing is not :left)
      colleagues = lena.send(Server.colleagues.current())
      expect colleagues.map(it => copy it.id).sorted() == accounts.map(it => copy it.id).sorted()
      expect accounts.all(it => (it.name == name) == (it.id == id))
    }
  })
}
