// A fixture: a group with realistic data, for every_screen.tests and for screenshots from
// `stet eval`.
import calls { Edit }
import random
import time
import server/scenarios { TestClient }
import ../share/answer { Stance }
import ../share/assessment { Assessment, Checklist, Finding }
import ../share/details { Details }
import ../share/weaknesses { Weakness }
import ./account { id_of, leader, set_name }
import ./answers { give_answer }
import ./invitations { invited }
import ./papers { submit_paper }
import ./requests { ask_for_review }
import ./reviews { ticking }
import ./reports

pub data Lab { members: List<TestClient>, refereed: Text, in_review: Text, fresh: Text }

// Each member, with the kinds that they usually notice.
const specialists: List<(Text, List<Weakness>)> = [
  ("Amara Okafor", [:stability, :samples, :controls]),
  ("Jonas Lindqvist", [:steady_state, :hysteresis, :current, :stability]),
  ("Mei Tanaka", [:mechanism, :materials, :losses, :overclaiming]),
  ("Rafael Souza", [:samples, :figures, :methods]),
  ("Priya Raghunathan", [:stability, :samples, :mechanism]),
  ("Tomasz Wiśniewski", [:figures, :overclaiming]),
]

const titles: List<Text> = [
  "Self-assembled hole contacts for 24% inverted perovskite cells",
  "Suppressing tin oxidation in narrow-bandgap absorbers",
  "Blade-coated organic modules from green solvents",
  "Halide segregation in wide-bandgap top cells under reverse bias",
  "Silver alloying closes the voltage gap in kesterites",
  "Textured perovskite–silicon tandems by hybrid evaporation",
  "Carbon electrodes for indoor photovoltaics",
  "Grain boundary passivation with phosphonic acids",
  "A 2D capping layer that survives damp heat",
  "Mobile ions and the early efficiency loss of p-i-n cells",
  "Lead-free double perovskites on flexible foil",
]

const journals: List<Text> = ["Joule", "Solar RRL", "ACS Energy Letters", "Nature Energy"]
const often_raised: List<Weakness> = [:stability, :samples, :mechanism, :novelty]

pub fn busy_lab() -> Lab {
  set_name(leader(), "Lena Vogt")
  members = specialists.map(specialist => invited(specialist.0))
  var rng = random.new(7), ids = List<Text>()
  for i, title in titles {
    author = members[i % 6]
    id = author.send(Server.papers.add(Details {
      title,
      author_ids: [id_of(author), id_of(members[(i + 5) % 6])],
      journal: journals[i % 4],
      summary: "We report a simple treatment that raises the open-circuit voltage by 60 mV, and trace the gain to fewer defects at the buried interface.",
      link: "https://example.com/manuscript",
      reviews_due: time.Date.parse("2027-03-12"),
    }))

    ids.push(id)
    if i == 10 { continue }
    for offset in 1..=3 {
      reviewer = (i + offset) % 6
      ticks = specialists[reviewer].1.filter(_ => rng.below(4) > 0)
      noted = with_note(ticks, "Figure 3 rests on one batch, so a referee will ask for more.")
      _ = members[reviewer].send(Server.reviews.save(id, Edit.of(ticking([]), noted)))
      for at, kind in ticks {
        stance = Stance.all.get((i + at + offset) % 4) else continue
        note = if at == 0 { "We made 24 more cells, in three batches." } else { "" }
        give_answer(author, id, specialists[reviewer].0, kind, stance, note: note)
      }
    }

    if i == 9 { continue }
    submit_paper(author, id)
    if i == 8 { continue }
    raised = Weakness.all.filter(kind => rng.below(10) < if often_raised.has(kind) { 6 } else { 2 })
    noted = with_note(raised, "The authors should support this with further data.")
    _ = author.send(Server.reports.save(id, Edit.of(ticking([]), noted)))
  }

  ask_for_review(ids[9], [members[1]])
  Lab { members, refereed: ids[4], in_review: ids[9], fresh: ids[10] }
}

fn with_note(ticks: [Weakness], note: Str) -> Checklist {
  findings =
    ticks.map(weakness => Finding { weakness, note: if weakness == ticks[0] { note } else { "" } })
  Assessment { findings }.to_checklist()
}
