import time
import server/scenarios { checkpoint, kill, last_as_reply, start, wait }
import ../share/details { Details }
import ./account { id_of, leader }
import ./invitations { invited }
import ./main { play }
import ./papers { add_paper }
import ./requests { ask_for_review }

with scenarios

test "someone who is asked gets one mail with the paper's link, however often they're asked" {
  play(() => {
    (ann, bo) = (invited("Ann"), invited("Bo"))
    (id, since) = (add_paper(ann, "Tin"), checkpoint())
    ask_for_review(id, [bo, bo])
    ask_for_review(id, [bo])
    wait(1m)
    kill()
    start([])
    wait(1m)
    mails = since.outgoing_calls("MAIL bo@example.com")
    expect mails.size == 1 and since.outgoing_calls("MAIL ann@example.com").is_empty()
    expect last_as_reply(mails).body.lines()[2..4] == ["Tin", "https://app.example/papers/{id}"]
  })
}

test "the mail says when reviews are wanted, if the paper has a date" {
  play(() => {
    (ann, di) = (invited("Ann"), invited("Di"))
    reviews_due = time.Date.parse("2027-03-15")
    tin = ann.send(Server.papers.add(Details {
      title: "Tin",
      author_ids: [id_of(ann)],
      reviews_due,
    }))

    for (id, opening) in [
      (tin, "Your group leader asks you to review this paper by 2027-03-15:"),
      (add_paper(ann, "Lead"), "Your group leader asks you to review this paper:"),
    ] {
      since = checkpoint()
      ask_for_review(id, [di])
      wait(1m)
      expect last_as_reply(since.outgoing_calls("MAIL di@example.com")).body.lines()[0] == opening
    }
  })
}

test "a mail that's held up is sent later, unless the request has been taken back" {
  play(() => {
    (ann, bo, cy) = (invited("Ann"), invited("Bo"), invited("Cy"))
    id = add_paper(ann, "Tin")
    scenarios.set_peer("smtp", :down)
    ask_for_review(id, [bo, cy])
    leader().send(Server.requests.cancel(id, id_of(bo)))
    wait(1m)
    since = checkpoint()
    scenarios.set_peer("smtp", :ok)
    wait(30m)
    expect since.outgoing_calls("MAIL bo@example.com").is_empty()
    expect since.outgoing_calls("MAIL cy@example.com").size == 1
  })
}
