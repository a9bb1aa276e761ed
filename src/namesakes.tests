import test_tabs { css }
import server/scenarios { checkpoint, kill, start, wait }
import ./account { id_of, leader, set_name, signed_in }
import ./invitations { accept_invitation, invite_by_form, invited, invitee_id }
import ./main { play }
import ./papers { add_paper, delete_draft, set_authors }
import ./reviews { write_review }
import ./people

with scenarios

test "an author whose invitation was mistyped and withdrawn isn't invited as someone new" {
  play(() => {
    (lena, ann, bo_id) = (leader(), invited("Ann"), invitee_id("Bo", address: "bo@exmaple.com"))
    _ = add_paper(ann, "Tin", other_ids: [bo_id])
    lena.send(Server.people.withdraw(bo_id))
    expect lena.send(Server.people.invite("Bo", "bo@example.com", :member)) fails e
      and e.kind is :invalid
  })
}

test "nobody takes a colleague's name, even a leaver's, but they can respell their own"
    with test_tabs {
  play(() => {
    (ann, cy) = (invited("Ann"), invited("Cy"))
    if each(false, true) { leader().send(Server.people.set_has_left(id_of(ann), true)) }
    tab = cy.open_tab("/account")
    tab.type("Your name", "ANN")
    tab.click("Save name")
    expect tab.has_text(css(".form-error"), "Someone else has that name.")
    expect cy.send(Server.account.me()).name == "Cy"
    tab.type("Your name", "CY")
    tab.click("Save name")
    expect cy.send(Server.account.me()).name == "CY"
  })
}

test "capitals and spaces are ignored in any script, but accents aren't" {
  play(() => {
    (_, cy) = (invitee_id("Émile Wiśniewski", address: "emile@example.com"), invited("Cy"))
    for name in ["émile WIŚNIEWSKI", "\u{a0}Émile Wiśniewski\u{3000}", "E\u{301}mile Wiśniewski"] {
      expect set_name(cy, name) fails e and e.code == "name_taken"
      for address in ["new@example.com", "di@example.com"] {
        expect leader().send(Server.people.invite(name, address, :member)) fails e
          and e.code == "name_taken"
      }
    }

    set_name(cy, "Emile Wisniewski")
  })
}

test "inviting someone again doesn't give them another's name" {
  play(() => {
    (lena, _, _) = (leader(), invited("Ann"), invitee_id("Bo"))
    expect lena.send(Server.people.invite("ann", "bo@example.com", :member)) fails e
      and e.code == "name_taken"
    lena.send(Server.people.invite("BO", "bo@example.com", :member))
  })
}

test "a withdrawn invitee who is on no paper gives up their name, and can't come back under it" {
  play(() => {
    (lena, first_id) = (leader(), invitee_id("Di"))
    lena.send(Server.people.withdraw(first_id))
    expect invitee_id("Di", address: "diana@example.com") != first_id
    expect lena.send(Server.people.invite("Di", "di@example.com", :member)) fails e
      and e.code == "name_taken"
    expect lena.send(Server.people.set_has_left(first_id, false)) fails e and e.code == "name_taken"
    expect invitee_id("Di Ross") == first_id
  })
}

test "a withdrawn invitee keeps their name for as long as a paper names them" {
  play(() => {
    (lena, ann, bo_id) = (leader(), invited("Ann"), invitee_id("Bo"))
    id = add_paper(ann, "Tin", other_ids: [bo_id])
    if each(false, true) { set_authors(ann, id, [ann]) }
    lena.send(Server.people.withdraw(bo_id))
    expect set_name(ann, "Bo") fails e and e.code == "name_taken"
    delete_draft(ann, id)
    set_name(ann, "Bo")
  })
}

test "ADMIN_EMAIL adds a leader under a name that an author has, and both can keep it" {
  play(() => {
    _ = add_paper(leader(), "Tin")
    kill()
    start(["ADMIN_EMAIL=max@example.com"])
    (lena, newcomer) = (leader(), signed_in("Max"))
    expect lena.send(Server.people.list()).map(it => it.name) == ["Group leader", "Group leader"]
    for member in [lena, newcomer] { set_name(member, "Group Leader") }
    set_name(newcomer, "Max")
    expect set_name(newcomer, "Group leader") fails e and e.code == "name_taken"
  })
}

// ## Another name at an invitee's address

test "someone new isn't invited at an author's address until that invitation goes elsewhere"
    with test_tabs {
  play(() => {
    (lena, ann, di) = (leader(), invited("Ann"), invited("Di"))
    bo_id = invitee_id("Bo", address: "cy@example.com")
    id = add_paper(ann, "Tin", other_ids: [bo_id])
    write_review(di, id, [:samples])
    wait(1m)
    (office, since) = (lena.open_tab("/people"), checkpoint())
    for is_withdrawn in [false, true] {
      if is_withdrawn { lena.send(Server.people.withdraw(bo_id)) }
      invite_by_form(office, "Cy", "cy@example.com")
      wait(1m)
      expect ann.send(Server.papers.list())[0].authors == "Ann, Bo"
      expect office.texts(css(".field-error")) == [
        "That address has Bo's invitation, and a paper names Bo. To free it, invite Bo at another address, and take the offer to send this invitation there.",
      ]
      expect lena.send(Server.people.list()).any(it => it.id == bo_id) == not is_withdrawn
      expect since.outgoing_calls("MAIL").is_empty()
    }

    invite_by_form(office, "Bo", "bo@example.com")
    office.click("Send Bo's invitation to bo@example.com")
    invite_by_form(office, "Cy", "cy@example.com")
    (bo, cy) = (accept_invitation("Bo", since), accept_invitation("Cy", since))
    expect cy.send(Server.reviews.of_paper(id))[0].assessment is none
    expect bo.send(Server.reviews.of_paper(id))[0].assessment is not none
    expect write_review(bo, id, [:samples]) fails e
      and e.message == "You can't review your own paper."
  })
}

test "an invitee can be renamed until a paper names them, and then only respelled" {
  play(() => {
    (lena, ann, flo_id) = (leader(), invited("Ann"), invitee_id("Flo"))
    lena.send(Server.people.invite("Flora", "flo@example.com", :member))
    expect lena.send(Server.people.list()).filter(it => it.standing is :invited).map(it => it.name)
      == ["Flora"]

    set_authors(ann, add_paper(ann, "Tin", other_ids: [flo_id]), [ann])
    for name in ["Gus", "Ann"] {
      expect lena.send(
        Server.people.invite(name, each("flo@example.com", "FLO@example.com"), :member)
      ) fails e and e.message.contains("Flora's invitation")
    }

    wait(1m)
    since = checkpoint()
    lena.send(Server.people.invite(each("flora", " Flora "), "flo@example.com", :member))
    expect id_of(accept_invitation("Flo", since)) == flo_id
  })
}
