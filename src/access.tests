import server/access_test { Customer }
import server/scenarios { anonymous }
import server/two_worlds
import ./account { id_of, leader }
import ./answers { answering, clear_answer, give_answer }
import ./invitations { invited, invitee_id }
import ./main { play }
import ./papers { add_paper, set_authors, submit_paper }
import ./reports { enter_report }
import ./reviews { saving, withdraw_review, write_review }
import ./rounds { try_journal }
import ./requests
import ./people

// This fails if a member can see or change what's another's, or use what's only for leaders. It
// finds each export by itself, so what the group is meant to share is listed here.
test "each route keeps users apart" with scenarios {
  set_time_limit(5m)
  access_test.run(play, set_up_users, [
    :shared("/_calls/reset/*"),
    :shared("/_calls/papers/list"),
    :shared("/_calls/papers/one"),
    :shared("/_calls/reviews/of_paper"),
    :shared("/_calls/reports/of_paper"),
    :shared("/_calls/paper_history/of_paper"),
    :shared_input("/_calls/reviews/*", "id"),
    :shared("/_calls/blind_spots/*"),
    :shared("/_calls/foresight/*"),
    :shared("/_calls/requests/of_paper"),
    :shared("/_calls/colleagues/current"),
    :shared("/_calls/colleagues/possible_authors"),
    :shared_input("/_calls/papers/*", "author_ids"),
  ])
}

// The test above lets a `:shared` route send anything. This one plays a scene twice, changing only
// a secret, and fails if any route then sends an outsider something different.
test "only a leader can tell what a member's email address is" with scenarios {
  set_time_limit(5m)
  two_worlds.run(play, worlds => {
    (lena, bo) = (leader(), invited("Bo"))
    _ = worlds.secretly_either(
      owner: lena,
      outsiders: [bo, anonymous()],
      () => lena.post_call(Server.people.invite("Ann", "ann@example.com", :member)),
      () => lena.post_call(Server.people.invite("Ann", "amy@example.com", :member)),
    )
    set_authors(bo, add_paper(bo, "Tin"), [bo, lena])
  })
}

test "only a leader can tell where an author's invitation was sent" with scenarios {
  set_time_limit(5m)
  two_worlds.run(play, worlds => {
    (lena, bo, ann_id) = (leader(), invited("Bo"), invitee_id("Ann", address: "ann@exmaple.com"))
    id = add_paper(bo, "Tin", other_ids: [ann_id])
    _ = worlds.secretly_either(
      owner: lena,
      outsiders: [copy bo, anonymous()],
      () => lena.post_call(Server.people.readdress(ann_id, "ann@example.com")),
      () => lena.post_call(Server.people.readdress(ann_id, "amy@example.com")),
    )
    submit_paper(bo, id)
  })
}

test "until a paper is submitted, not even the leader can tell what a colleague ticked"
    with scenarios {
  set_time_limit(5m)
  two_worlds.run(play, worlds => {
    (ann, bo, cy) = (invited("Ann"), invited("Bo"), invited("Cy"))
    id = add_paper(ann, "Tin")
    _ = worlds.secretly_either(
      owner: bo,
      outsiders: [copy cy, leader(), anonymous()],
      () => bo.post_call(saving(id, [:stability, :samples], remarks: "Weak")),
      () => bo.post_call(saving(id, [:figures])),
    )
    leader().send(Server.requests.ask(id, [id_of(cy)]))
    cy.send(Server.requests.decline(id))
    write_review(cy, id, [:stability])
  })
}

test "until a paper is submitted, not even the leader can tell whether a tick has been answered"
    with scenarios {
  set_time_limit(5m)
  two_worlds.run(play, worlds => {
    (ann, bo, cy, di) = (invited("Ann"), invited("Bo"), invited("Cy"), invited("Di"))
    id = add_paper(ann, "Tin", co_authors: [bo])
    for reviewer in [cy, di] { write_review(reviewer, id, [:samples]) }
    set_authors(ann, id, [ann])
    call = answering(ann, id, "Cy", :samples, :fixed, note: "Added 24 cells")
    _ = worlds.secretly(
      owner: ann,
      outsiders: [copy bo, copy di, leader(), anonymous()],
      () => ann.post_call(call),
    )
    write_review(di, id, [:figures])
  })
}

// This is called for each of two users, on one server.
fn set_up_users(name: Str) -> Customer {
  (user, signed_out, lena) = (invited(name), invited("old-{name}"), leader())
  expect signed_out.post("/_calls/sign_out", "").status() == 204
  leaver = invited("left-{name}", :leader)
  leaving = lena.new_call(Server.people.set_has_left(id_of(leaver), true))
  co_author = invited("with-{name}")
  set_authors(user, add_paper(user, "A paper by {name}", co_authors: [co_author]), [
    co_author,
    user,
  ])
  write_review(
    user,
    add_paper(co_author, "A paper for {name}"),
    [:stability],
    remarks: "From {name}",
  )
  second_thoughts = add_paper(co_author, "Another for {name}")
  write_review(user, second_thoughts, [:samples])
  withdraw_review(user, second_thoughts)
  refereed = add_paper(user, "A third by {name}")
  write_review(co_author, refereed, [:samples, :figures])
  give_answer(user, refereed, "with-{name}", :samples, :fixed, note: "By {name}")
  clear_answer(user, refereed, "with-{name}", :figures)
  submit_paper(user, refereed)
  enter_report(user, refereed, [:samples], remarks: "For {name}")
  _ = try_journal(user, refereed, "Journal of {name}")
  lena.send(Server.requests.ask(second_thoughts, [id_of(user)]))
  user.send(Server.requests.decline(second_thoughts))
  Customer {
    people: [user],
    staff: [lena],
    staff_only: [
      "/_calls/people/*", "/_calls/suggestions/*", "/_calls/requests/ask",
      "/_calls/requests/cancel",
    ],
    refused: [(signed_out, "/_calls/account/me")],
    leavers: [(leaver, leaving)],
  }
}
