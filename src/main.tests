// Scenes run the real main on a simulated network, disk and clock.
import calls { Edit }
import random
import test_tabs { BrowserTab, css, role }
import time
import server/scenarios { TestClient, wait }
import ../share/answer { Stance }
import ../share/assessment { Assessment, Checklist, Finding }
import ../share/details { Details }
import ../share/weaknesses { Weakness }
import ./account { id_of, leader, set_name, sign_in_by_form }
import ./answers { give_answer }
import ./invitations { invited }
import ./papers { add_paper, delete_draft, submit_paper }
import ./requests { ask_for_review }
import ./reviews { ticking }
import ./reports

// Starts the server and runs a scene.
pub fn play(scene: fn()) { play_with_files([], scene) }

pub fn play_with_files(files: [(Str, [u8])], scene: fn()) {
  settings: [Str] = [
    "ADMIN_EMAIL=lena@example.com",
    "ADMIN_PASSWORD=a-password",
    "SMTP={scenarios.mail_relay_address("smtp")}",
    "MAIL_FROM=app@example.com",
    "SITE_URL=https://app.example",
  ]

  scenarios.run(main, settings: settings, files: files, scene)
}

test "no screen is wider than a phone" with scenarios, test_tabs {
  set_time_limit(3m)
  play(() => {
    lab = busy_lab()
    tab = leader().open_tab("/")
    tab.resize(360, 740)
    for address in lab.addresses() {
      tab.visit(address)
      expect not tab.overflows_horizontally(css("html"))
    }
  })
}

// A panel's tips are the checklist's own words, which the profiles and the review form spell out.
test "no tooltip outside a panel is out of the keyboard's reach" with scenarios, test_tabs {
  set_time_limit(3m)
  play(() => {
    lab = busy_lab()
    tab = leader().open_tab("/")
    for address in lab.addresses() {
      tab.visit(address)
      out_of_reach = tab.count(css("[data-tip]:not(.panel *, a, button, [tabindex])"))
      expect (address, out_of_reach) == (address, 0)
    }
  })
}

// ## Work that hasn't been saved

type LongForm = new_paper | edited_paper | review | report

// Ann may fill in each of these.
fn address_for(form: LongForm, ann: TestClient, bo: TestClient) -> Text {
  id = add_paper(if form is :review { bo } else { ann }, "Tin")
  if form is :report { submit_paper(ann, id) }
  match form {
    :new_paper => "/papers/new"
    :edited_paper => "/papers/{id}/edit"
    :review => "/papers/{id}/review"
    :report => "/papers/{id}/report"
  }
}

fn begin(form: LongForm, tab: BrowserTab) {
  if form is :review | :report {
    tab.click("Too few samples")
    tab.click("Unclear figures")
    tab.type("Note on Too few samples", "Three cells")
  } else {
    tab.type("Title", "Lead")
    tab.type("Authors in the group", "B")
    tab.click(role(:option, "Bo"))
  }
}

fn is_begun(form: LongForm, tab: BrowserTab) -> Bool {
  if form is :review | :report {
    tab.is_visible("2 weaknesses ticked") and tab.value("Note on Too few samples") == "Three cells"
  } else {
    tab.value("Title") == "Lead" and tab.count(css(".chip")) == 2
  }
}

test "each long form keeps what's in it, however it's left" with scenarios, test_tabs {
  set_time_limit(3m)
  play(() => {
    (ann, bo, form) = (invited("Ann"), invited("Bo"), each(LongForm.all))
    address = address_for(form, ann, bo)
    var tab = ann.open_tab(address)
    begin(form, tab)
    match each("link", "back", "reload", "weekend") {
      "link" => {
        tab.click("Blind spots")
        tab.visit(address)
      }
      "back" => {
        tab.click("Blind spots")
        tab.back()
      }
      "reload" => tab.reload()
      else => {
        tab.close()
        wait(72h)
        tab = ann.open_tab(address)
      }
    }

    expect is_begun(form, tab)
  })
}

test "what's canceled, withdrawn or removed doesn't come back in its form"
    with scenarios, test_tabs {
  set_time_limit(3m)
  play(() => {
    (ann, bo, form) = (invited("Ann"), invited("Bo"), each(LongForm.all))
    address = address_for(form, ann, bo)
    tab = ann.open_tab(address)
    if form is :review | :report {
      tab.click("Unclear novelty")
      tab.click("Save {form.name}")
      tab.visit(address)
    }

    begin(form, tab)
    match form {
      :new_paper | :edited_paper => tab.click("Cancel")
      :review => {
        tab.click("Withdraw")
        tab.click("Withdraw it")
      }
      :report => {
        tab.click("Remove")
        tab.click("Remove it")
      }
    }

    expect tab.address() != address
    tab.visit(address)
    expect tab.is_visible("0 weaknesses ticked") or tab.count(css(".chip")) == 1
    expect not tab.screen().contains("Three cells") and not tab.screen().contains("Lead")
  })
}

table loss_of(form: LongForm) -> Str {
  :new_paper    => "An unsaved new paper"
  :edited_paper => "Unsaved changes to “Tin”"
  :review       => "An unsaved review of “Tin”"
  :report       => "An unsaved referees' report on “Tin”"
}

test "a sign-out names each unsaved form, wherever it was left, and erases it only if told to"
    with scenarios, test_tabs {
  set_time_limit(5m)
  play(() => {
    (ann, bo, form) = (invited("Ann"), invited("Bo"), each(LongForm.all))
    address = address_for(form, ann, bo)
    tab = ann.open_tab(address)
    begin(form, tab)
    var here = tab
    match each("form", "link", "reload", "link and reload", "other tab") {
      "form" => {}
      "link" => tab.click("Papers")
      "reload" => tab.reload()
      "link and reload" => {
        tab.click("Papers")
        tab.reload()
      }
      else => here = ann.open_tab("/account")
    }

    here.click("Sign out")
    expect here.texts(css("dialog[open] li")) == [loss_of(form)]
    here.click("Stay signed in")
    if tab.address() != address { tab.back() }
    expect is_begun(form, tab)

    here.click("Sign out")
    here.click("Erase and sign out")
    sign_in_by_form(here, "Ann", "a-password")
    here.visit(address)
    expect here.is_visible("0 weaknesses ticked") or here.count(css(".chip")) == 1
    expect not here.screen().contains("Three cells") and not here.screen().contains("Lead")
  })
}

test "a sign-out doesn't ask about a form that has nothing unsaved" with scenarios, test_tabs {
  set_time_limit(3m)
  play(() => {
    (ann, bo, form) = (invited("Ann"), invited("Bo"), each(LongForm.all))
    tab = ann.open_tab(address_for(form, ann, bo))
    match each("untouched", "undone", "saved") {
      "untouched" => {}
      "undone" if form is :review | :report => for _ in 0..2 { tab.click("Too few samples") }
      "undone" => for journal in ["Joule", ""] { tab.type("Journal", journal) }
      else => {
        begin(form, tab)
        tab.click(css("form footer .primary"))
      }
    }

    tab.click("Sign out")
    expect tab.is_visible("Welcome back")
  })
}

test "a sign-out lists all that's unsaved, even in an outage" with scenarios, test_tabs {
  play(() => {
    (ann, bo) = (invited("Ann"), invited("Bo"))
    tab = ann.open_tab("/papers/new")
    begin(:new_paper, tab)
    tab.visit(address_for(:review, ann, bo) + each("", "/"))
    begin(:review, tab)
    tab.set_network(:offline)
    tab.click("Save review")
    wait(2m)
    tab.click("Sign out")
    expect tab.texts(css("dialog[open] li")).sorted()
      == ["An unsaved new paper", "An unsaved review of a paper"]
  })
}

test "a review that's saved while the question is open is no longer said to be lost"
    with scenarios, test_tabs {
  play(() => {
    (ann, bo) = (invited("Ann"), invited("Bo"))
    tab = ann.open_tab(address_for(:review, ann, bo))
    begin(:review, tab)
    tab.set_network(:late_request(10s))
    tab.click("Save review")
    tab.click("Sign out")
    expect tab.has_text(css("dialog[open] li"), "An unsaved review")
    wait(20s)
    expect tab.texts(css("dialog[open] li"))
      == ["Nothing, since it has just been saved or discarded"]
  })
}

test "a reviewer is asked before a sign-out erases his review, but not once it's saved"
    with scenarios, test_tabs {
  play(() => {
    address = "/papers/{add_paper(invited("Ann"), "Tin")}/review"
    tab = invited("Ed").open_tab(address)
    remarks = "Anything else for the authors"
    tab.click("Too few samples")
    tab.type(remarks, "Three cells")
    tab.click("Foresight")
    tab.click("Sign out")
    expect tab.texts(css("dialog[open] li")) == ["An unsaved review of “Tin”"]
    tab.click("Stay signed in")
    tab.visit(address)
    expect tab.is_checked("Too few samples") and tab.value(remarks) == "Three cells"

    tab.click("Sign out")
    tab.click("Erase and sign out")
    sign_in_by_form(tab, "Ed", "a-password")
    tab.visit(address)
    expect tab.is_visible("0 weaknesses ticked") and tab.value(remarks) == ""

    tab.click("Unclear figures")
    tab.click("Save review")
    tab.click("Sign out")
    expect tab.is_visible("Welcome back")
  })
}

test "a review that's half written outlasts the end of a session" with scenarios, test_tabs {
  play(() => {
    (ann, bo) = (invited("Ann"), invited("Bo"))
    (tab, ann_id) = (ann.open_tab(address_for(:review, ann, bo)), id_of(ann))
    begin(:review, tab)
    for has_left in [true, false] { leader().send(Server.people.set_has_left(ann_id, has_left)) }
    wait(1m)
    if each(true, false) { tab.reload() }
    sign_in_by_form(tab, "Ann", "a-password")
    expect is_begun(:review, tab)
  })
}

test "a reviewer can still copy their notes if the draft is deleted" with scenarios, test_tabs {
  play(() => {
    (ann, bo) = (invited("Ann"), invited("Bo"))
    id = add_paper(bo, "Tin")
    tab = ann.open_tab("/papers/{id}/review")
    begin(:review, tab)
    delete_draft(bo, id)
    wait(5s)
    expect tab.has_text(css("h1"), "no such paper") and tab.screen().contains("Three cells")
  })
}

test "whatever stops a checklist is marked at a field that's in sight" with scenarios, test_tabs {
  set_time_limit(3m)
  play(() => {
    (ann, bo, form) = (invited("Ann"), invited("Bo"), each(LongForm.review, LongForm.report))
    address = address_for(form, ann, bo)
    tab = ann.open_tab(address)
    (note_size, remarks_size) = (each(1_000, 1_001), each(10_000, 10_001))
    tab.paste(css(".checklist > div > label textarea"), "é".repeat(remarks_size))
    tab.click("Unclear figures")
    tab.paste("Note on Unclear figures", "é".repeat(note_size))
    if each(true, false) { tab.click("Unclear figures") }
    tab.click("Save {form.name}")
    too_long = [note_size > 1_000, remarks_size > 10_000].count(it => it)
    expect tab.count(css("textarea[aria-invalid=true]")) == too_long
    expect (tab.address() == address) == (too_long > 0)
  })
}

// ## A group with realistic data, for those tests and for screenshots from `stet eval`

data Lab { members: List<TestClient>, refereed: Text, in_review: Text, fresh: Text }

fn Lab.addresses(self) -> List<Text> {
  [
    "/",
    "/papers/new",
    "/papers/{@refereed}",
    "/papers/{@fresh}",
    "/papers/{@fresh}/review",
    "/foresight",
    "/foresight/{id_of(@members[1])}",
    "/blind-spots",
    "/next-pair",
    "/people",
    "/account",
  ]
}

// Each member, with the kinds that they usually notice.
const specialists: List<(Text, List<Weakness>)> = [
  ("Amara Okafor", [:stability, :samples, :controls]),
  ("Jonas Lindqvist", [:steady_state, :hysteresis, :current, :stability]),
  ("Mei Tanaka", [:mechanism, :materials, :losses, :overclaiming]),
  ("Rafael Souza", [:samples, :figures, :methods]),
  ("Priya Raghunathan", [:stability, :samples, :mechanism]),
  ("Tomasz Wiśniewski", [:figures, :overclaiming]),
]

const titles: List<Text> = [
  "Self-assembled hole contacts for 24% inverted perovskite cells",
  "Suppressing tin oxidation in narrow-bandgap absorbers",
  "Blade-coated organic modules from green solvents",
  "Halide segregation in wide-bandgap top cells under reverse bias",
  "Silver alloying closes the voltage gap in kesterites",
  "Textured perovskite–silicon tandems by hybrid evaporation",
  "Carbon electrodes for indoor photovoltaics",
  "Grain boundary passivation with phosphonic acids",
  "A 2D capping layer that survives damp heat",
  "Mobile ions and the early efficiency loss of p-i-n cells",
  "Lead-free double perovskites on flexible foil",
]

const journals: List<Text> = ["Joule", "Solar RRL", "ACS Energy Letters", "Nature Energy"]
const often_raised: List<Weakness> = [:stability, :samples, :mechanism, :novelty]

fn busy_lab() -> Lab {
  set_name(leader(), "Lena Vogt")
  members = specialists.map(specialist => invited(specialist.0))
  var rng = random.new(7), ids = List<Text>()
  for i, title in titles {
    author = members[i % 6]
    id = author.send(Server.papers.add(Details {
      title,
      author_ids: [id_of(author), id_of(members[(i + 5) % 6])],
      journal: journals[i % 4],
      summary: "We report a simple treatment that raises the open-circuit voltage by 60 mV, and trace the gain to fewer defects at the buried interface.",
      link: "https://example.com/manuscript",
      reviews_due: time.Date.parse("2027-03-12"),
    }))

    ids.push(id)
    if i == 10 { continue }
    for offset in 1..=3 {
      reviewer = (i + offset) % 6
      ticks = specialists[reviewer].1.filter(_ => rng.below(4) > 0)
      noted = with_note(ticks, "Figure 3 rests on one batch, so a referee will ask for more.")
      _ = members[reviewer].send(Server.reviews.save(id, Edit.of(ticking([]), noted)))
      for at, kind in ticks {
        stance = Stance.all.get((i + at + offset) % 4) else continue
        note = if at == 0 { "We made 24 more cells, in three batches." } else { "" }
        give_answer(author, id, specialists[reviewer].0, kind, stance, note: note)
      }
    }

    if i == 9 { continue }
    submit_paper(author, id)
    if i == 8 { continue }
    raised = Weakness.all.filter(kind => rng.below(10) < if often_raised.has(kind) { 6 } else { 2 })
    noted = with_note(raised, "The authors should support this with further data.")
    _ = author.send(Server.reports.save(id, Edit.of(ticking([]), noted)))
  }

  ask_for_review(ids[9], [members[1]])
  Lab { members, refereed: ids[4], in_review: ids[9], fresh: ids[10] }
}

fn with_note(ticks: [Weakness], note: Str) -> Checklist {
  findings =
    ticks.map(weakness => Finding { weakness, note: if weakness == ticks[0] { note } else { "" } })
  Assessment { findings }.to_checklist()
}
