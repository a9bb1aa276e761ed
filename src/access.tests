import server/access_test { Customer }
import server/scenarios { anonymous }
import server/two_worlds
import ./account { id_of, leader }
import ./main { play }
import ./papers { add_paper }
import ./people { invited }

// This fails if a member can see or change what's another's, or use what's only for leaders. It
// finds each export by itself, so what the group is meant to share is listed here.
test "each route keeps users apart" with scenarios {
  set_time_limit(5m)
  access_test.run(play, set_up_users, [
    :shared("/_calls/reset/*"),
    :shared("/_calls/papers/list"),
    :shared("/_calls/papers/one"),
    :shared("/_calls/colleagues/current"),
    :shared_input("/_calls/papers/*", "author_ids"),
  ])
}

// The test above lets a `:shared` route send anything. This one plays a scene twice, changing only
// a secret, and fails if any route then sends an outsider something different.
test "only a leader can tell what a member's email address is" with scenarios {
  set_time_limit(5m)
  two_worlds.run(play, worlds => {
    (lena, bo) = (leader(), invited("Bo"))
    _ = worlds.secretly_either(
      owner: lena,
      outsiders: [bo, anonymous()],
      () => lena.post_call(Server.people.invite("Ann", "ann@example.com", :member)),
      () => lena.post_call(Server.people.invite("Ann", "amy@example.com", :member)),
    )
  })
}

// This is called for each of two users, on one server.
fn set_up_users(name: Str) -> Customer {
  (user, signed_out, lena) = (invited(name), invited("old-{name}"), leader())
  expect signed_out.post("/_calls/sign_out", "").status() == 204
  leaver = invited("left-{name}", :leader)
  leaving = lena.new_call(Server.people.set_has_left(id_of(leaver), true))
  _ = add_paper(user, "A paper by {name}")
  Customer {
    people: [user],
    staff: [lena],
    staff_only: ["/_calls/people/*"],
    refused: [(signed_out, "/_calls/account/me")],
    leavers: [(leaver, leaving)],
  }
}
