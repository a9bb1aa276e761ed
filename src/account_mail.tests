import test_tabs
import server/scenarios { anonymous, kill, start }
import ./account { leader }
import ./invitations { invited }
import ./main { play }
import ./papers { add_paper }
import ./requests { ask_for_review }
import ./reset
import ./to_do { expect_to_do }
import ./people

test "without mail nobody is invited or sent a link, but reviews can still be asked for"
    with scenarios, test_tabs {
  play(() => {
    (lena, ann, di) = (leader(), invited("Ann"), invited("Di"))
    id = add_paper(ann, "Tin")
    kill()
    start(["MAIL_FROM=nonsense"])

    refusal = "This site can't send email yet."
    expect lena.send(Server.people.invite("Flo", "flo@example.com", :member)) fails e
      and e.message == refusal
    expect lena.send(Server.people.list()).map(it => it.name) == ["Group leader", "Ann", "Di"]
    expect anonymous().send(Server.reset.send_link("ann@example.com")) fails e
      and e.message == refusal

    ask_for_review(id, [di])
    expect_to_do([di], ["You've been asked to review", "Tin"])
  })
}
