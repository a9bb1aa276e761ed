import server/scenarios
import ./account { id_of, leader }
import ./main { play }
import ./people { invited }
import ../share/details { Details }
import ./papers

with scenarios

test "an author whose invitation was mistyped and withdrawn isn't invited as someone new" {
  play(() => {
    (lena, ann) = (leader(), invited("Ann"))
    lena.send(Server.people.invite("Bo", "bo@exmaple.com", :member))
    bo_id = lena.send(Server.people.list()).first_where(it => it.name == "Bo")?.id else never
    _ = ann.send(Server.papers.add(Details { title: "Tin", author_ids: [id_of(ann), bo_id] }))
    lena.send(Server.people.withdraw(bo_id))
    expect lena.send(Server.people.invite("Bo", "bo@example.com", :member)) fails e
      and e.kind is :invalid
  })
}
