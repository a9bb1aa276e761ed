import test_tabs { css }
import server/scenarios { checkpoint }
import ./account { address_of, id_of, leader }
import ./invitations { accept_invitation, invite_by_form, invited, invitee_id }
import ./main { play }
import ./colleagues

test "a leader invites another, demotes them, and marks them as having left"
    with scenarios, test_tabs {
  play(() => {
    (office, since) = (leader().open_tab("/people"), checkpoint())
    office.type("Their role", "leader")
    invite_by_form(office, "Ann", "ann@example.com")
    expect office.texts(css("tbody .status")) == ["Invited", "Active"]

    ann = accept_invitation("Ann", since)
    expect ann.send(Server.people.list()).size == 2
    office.reload()
    office.click("Change Ann")
    office.click("Make a member")
    expect ann.send(Server.people.list()) fails e and e.kind is :forbidden
    office.click("Change Ann")
    office.click("Mark as having left")
    expect ann.send(Server.account.me()) fails e and e.kind is :signed_out
  })
}

test "a member can't invite anyone or give a role" with scenarios {
  play(() => {
    ann = invited("Ann")
    expect ann.send(Server.people.invite("Cy", "cy@example.com", :member)) fails e
      and e.kind is :forbidden
    expect ann.send(Server.people.set_role(id_of(ann), :leader)) fails e and e.kind is :forbidden
  })
}

test "a leader can remove another, even the first, but not themselves" with scenarios {
  play(() => {
    (ann, first) = (invited("Ann", :leader), leader())
    ann.send(Server.people.set_has_left(id_of(first), true))
    expect first.send(Server.people.list()) fails e and e.kind is :signed_out
    expect ann.send(Server.people.set_has_left(id_of(ann), true)) fails e and e.kind is :forbidden
  })
}

// The suggestion goes by `Person.has_left`, and signing in goes by the account.
test "whatever a leader does, each address keeps its id, and the colleagues match the accounts"
    with scenarios {
  play(() => {
    (lena, ann) = (leader(), invited("Ann"))
    (id, name) = each((id_of(ann), "Ann"), (invitee_id("Bo"), "Bo"))
    for _ in 0..2 {
      _ = match each("leave", "return", "withdraw", "invite", "invite in capitals") {
        "leave" => lena.post_call(Server.people.set_has_left(id, true))
        "return" => lena.post_call(Server.people.set_has_left(id, false))
        "withdraw" => lena.post_call(Server.people.withdraw(id))
        "invite" => lena.post_call(Server.people.invite(name, address_of(name), :member))
        else => lena.post_call(Server.people.invite(name, address_of(name).upper_ascii(), :member))
      }

      accounts = lena.send(Server.people.list()).filter(it => it.standing is not :left)
      colleagues = lena.send(Server.colleagues.current())
      expect colleagues.map(it => copy it.id).sorted() == accounts.map(it => copy it.id).sorted()
      expect accounts.all(it => (it.name == name) == (it.id == id))
    }
  })
}
