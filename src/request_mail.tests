import server/scenarios { checkpoint, kill, last_as_reply, start, wait }
import ./account { id_of, leader }
import ./main { play }
import ./papers { add_paper }
import ./people { invited }
import ./requests { ask_for_review }

with scenarios

test "someone who is asked gets one mail with the paper's link, however often they're asked" {
  play(() => {
    (ann, bo) = (invited("Ann"), invited("Bo"))
    (id, since) = (add_paper(ann, "Tin"), checkpoint())
    ask_for_review(id, [bo, bo])
    ask_for_review(id, [bo])
    wait(1m)
    kill()
    start([])
    wait(1m)
    mails = since.outgoing_calls("MAIL bo@example.com")
    expect mails.size == 1 and since.outgoing_calls("MAIL ann@example.com").is_empty()
    expect last_as_reply(mails).body.lines()[2..4] == ["Tin", "https://app.example/papers/{id}"]
  })
}

test "a mail that's held up is sent later, unless the request has been taken back" {
  play(() => {
    (ann, bo, cy) = (invited("Ann"), invited("Bo"), invited("Cy"))
    id = add_paper(ann, "Tin")
    scenarios.set_peer("smtp", :down)
    ask_for_review(id, [bo, cy])
    leader().send(Server.requests.cancel(id, id_of(bo)))
    wait(1m)
    since = checkpoint()
    scenarios.set_peer("smtp", :ok)
    wait(30m)
    expect since.outgoing_calls("MAIL bo@example.com").is_empty()
    expect since.outgoing_calls("MAIL cy@example.com").size == 1
  })
}
