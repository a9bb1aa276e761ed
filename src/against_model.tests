// Plays a long, random story on the server and on the model in model.tests. They have to accept the
// same steps, and give the same figures.
import random
import server/scenarios { TestClient, anonymous, checkpoint, kill, start }
import ../share/answer { Stance }
import ../share/details { Details }
import ../share/weaknesses { Weakness }
import ./account { address_of, id_of, leader, signed_in }
import ./answers { answers_for, clear_answer, give_answer }
import ./invitations { accept_invitation, invited, invitee_id }
import ./main { play }
import ./model { Act, Line, Model, Paper, Step, leader_at, names }
import ./paper_history { ShownLine }
import ./papers { delete_draft, set_authors, submit_paper }
import ./reports { enter_report, remove_report }
import ./reviews { noting, withdraw_review, write_review }
import ./rounds { Round, try_journal }
import ./blind_spots
import ./colleagues
import ./foresight
import ./requests
import ./suggestions
import ./to_do
import ./people

test "the server agrees with a plain model of the rules" (seed: u64) with scenarios {
  set_time_limit(5m)
  play(() => {
    var model = Model { invitees: Set.of([1, 5]) }, rng = random.new(seed)
    var group = group_for(model)
    for count in 1..=280 {
      step = draw_step(edit rng, model)
      expect (step, group.accepts(model, step)) == (step, model.allows(step))
      if model.allows(step) { model.apply(step) }
      if count == 210 {
        kill()
        start([])
      }

      reader = rng.below(names.size)
      if not model.can_sign_in(reader) { continue }
      if step.paper < model.papers.size { group.check_paper(model, step.paper, reader) }
      if count % 20 == 0 { group.check_figures(model, reader) }
    }

    group.check_figures(model, leader_at)
    for at in 0..model.papers.size { group.check_paper(model, at, leader_at) }
  })
}

// The stories above seldom change a paper's authors once it has a next round.
test "the server agrees with the model on one manuscript's rounds" (seed: u64) with scenarios {
  set_time_limit(5m)
  play(() => {
    var model = Model { invitees: Set() }, rng = random.new(seed)
    var group = group_for(model)
    for _ in 0..120 {
      step = draw_round_step(edit rng, model)
      expect (step, group.accepts(model, step)) == (step, model.allows(step))
      if model.allows(step) { model.apply(step) }
      group.check_paper(model, model.papers.size - 1, rng.below(names.size))
    }

    group.check_figures(model, leader_at)
  })
}

// ## Drawing steps

// With few kinds, ticks are often catches and pairs often tie.
const kinds: List<Weakness> = [:stability, :samples, :current, :novelty, :figures]

// Most steps are on a paper that's under way, and by someone who is likely to be allowed.
fn draw_step(edit rng: random.Rng, model: Model) -> Step {
  (anyone, other) = (rng.below(names.size), rng.below(names.size))
  people: List<Int> = if anyone == other or rng.below(2) == 0 { [anyone] } else { [anyone, other] }
  under_way = model.papers.find_where(paper => not paper.is_deleted and paper.report is none)
    else return Step { by: anyone, paper: 0, act: :add(people) }

  paper = if rng.below(6) == 0 { rng.below(model.papers.size) } else { under_way }
  saved = model.papers[paper]
  (author, asked) = (saved.authors[0], saved.asked.keys().last() else anyone)
  ticks = kinds.filter(_ => rng.below(2) == 0)
  invitee = model.invitees.keys().get(rng.below(2)) else anyone
  (reviewer, kind) = draw_tick(edit rng, saved) else (anyone, kinds[rng.below(kinds.size)])
  (by, act): (Int, Act) = match rng.below(77) {
    0 => (anyone, :add(people))
    1..=3 => (author, :set_authors(people))
    4 => (saved.reviews.keys().first() else anyone, :withdraw)
    5..=10 => (author, :submit)
    11 => (author, :delete)
    12 => (author, :report(ticks))
    13 => (author, :remove_report)
    14..=19 => (leader_at, :ask(anyone))
    20 => (leader_at, :cancel(asked))
    21..=25 => (asked, :decline)
    26 => (leader_at, :set_has_left(anyone, true))
    27 => (leader_at, :set_has_left(model.leavers.keys().first() else anyone, false))
    28..=39 if saved.is_submitted => (author, :report(ticks))
    50..=51 => (leader_at, :readdress(invitee, rng.below(3) == 0))
    52..=67 =>
      (saved.authors.last() else never, :answer(reviewer, kind, Stance.all.get(rng.below(4))))
    68..=70 => (reviewer, :note(kind, if rng.below(3) == 0 { "" } else { "See page 2" }))
    71..=72 => (reviewer, :review(ticks))
    73..=76 => (author, :try_again(if rng.below(3) == 0 { "" } else { "Journal {paper}" }))
    else => (anyone, :review(ticks))
  }

  Step { by: if rng.below(5) == 0 { rng.below(names.size) } else { by }, paper, act }
}

// Any round's authors may change, and the other steps are on the latest round.
fn draw_round_step(edit rng: random.Rng, model: Model) -> Step {
  latest = model.papers.find_last_where(paper => not paper.is_deleted)
    else return Step { by: 0, paper: 0, act: :add([0]) }

  (anyone, ticks) = (rng.below(names.size), kinds.filter(_ => rng.below(2) == 0))
  if rng.below(8) == 0 {
    authors: List<Int> = if anyone == 0 { [0] } else { [0, anyone] }
    return Step { by: 0, paper: rng.below(latest + 1), act: :set_authors(authors) }
  }

  (by, act): (Int, Act) = match rng.below(16) {
    0..=5 if not model.papers[latest].is_submitted => (anyone, :review(ticks))
    0..=2 => (0, :report(ticks))
    3..=5 => (0, :try_again("Journal {latest}"))
    6..=8 => (anyone, :withdraw)
    9..=11 => (leader_at, :ask(anyone))
    12 => (anyone, :decline)
    13 if latest > 0 => (0, :delete)
    else => (0, :submit)
  }

  Step { by, paper: latest, act }
}

// This is usually one of the paper's ticks, if it has any.
fn draw_tick(edit rng: random.Rng, paper: Paper) -> (Int, Weakness)? {
  ticks = paper.reviews.keys().flat_map(who => paper.reviews[who].map(kind => (who, kind)))
  ticks.get(rng.below(ticks.size + 1))
}

// ## The server's side

data Group {
  clients: List<TestClient> = [],
  ids: List<Text> = [],
  paper_ids: List<Text> = [],
  typo_count: Int = 0,
}

fn group_for(model: Model) -> Group {
  var group = Group {}
  for who, name in names {
    if model.invitees.has(who) {
      group.clients.push(anonymous())
      group.ids.push(invitee_id(name, address: group.next_typo()))
    } else {
      group.clients.push(if who == leader_at { leader() } else { invited(name) })
      group.ids.push(id_of(group.clients[who]))
    }
  }

  group
}

fn Group.next_typo(edit self) -> Text {
  @typo_count += 1
  "typo{@typo_count}@example.com"
}

fn Group.accepts(edit self, model: Model, step: Step) -> Bool {
  @take_step(model, step) catch refusal {
    // Anything else, such as a 500 from a rule's guard, is a bug.
    expect refusal.kind is :forbidden | :invalid | :not_found | :signed_out
    return false
  }

  true
}

fn Group.take_step(edit self, model: Model, step: Step) {
  (member, id) = (copy @clients[step.by], copy @paper_ids.get(step.paper) else "")
  match step.act {
    :add(authors) => {
      details = Details { title: "Tin", author_ids: authors.map(who => copy @ids[who]) }
      @paper_ids.push(member.send(Server.papers.add(details)))
    }
    :set_authors(authors) =>
      set_authors(member, id, [], other_ids: authors.map(who => copy @ids[who]))
    :review(ticks) => write_review(member, id, ticks)
    :note(kind, text) => _ = member.send(noting(member, id, kind, text))
    :answer(who, kind, some(stance)) => give_answer(member, id, names[who], kind, stance)
    :answer(who, kind, none) => clear_answer(member, id, names[who], kind)
    :withdraw => withdraw_review(member, id)
    :submit => submit_paper(member, id)
    :delete => delete_draft(member, id)
    :report(raised) => enter_report(member, id, raised)
    :remove_report => remove_report(member, id)
    :try_again(journal) => @paper_ids.push(try_journal(member, id, journal))
    :ask(who) => member.send(Server.requests.ask(id, [copy @ids[who]]))
    :cancel(who) => member.send(Server.requests.cancel(id, @ids[who]))
    :decline => member.send(Server.requests.decline(id))
    :set_has_left(who, has_left) => {
      member.send(Server.people.set_has_left(@ids[who], has_left))
      if not has_left and who != leader_at and not model.invitees.has(who) {
        @clients[who] = signed_in(names[who])
      }
    }
    :readdress(who, is_accepted) => {
      (address, since) =
        (if is_accepted { address_of(names[who]) } else { @next_typo() }, checkpoint())
      member.send(Server.people.readdress(@ids[who], address))
      if is_accepted { @clients[who] = accept_invitation(names[who], since) }
    }
  }
}

fn pairs_in(suggestion: suggestions.Suggestion) -> List<(Text, Text, Int)> {
  suggestion.pairs.map(
    it => (copy it.first.colleague.name, copy it.second.colleague.name, it.kinds_covered)
  )
}

fn line_of(shown: ShownLine) -> Line {
  by = shown.by_name
  match shown.event {
    :submitted => Line { by, deed: "submitted" }
    :report_entered(added) => Line { by, deed: "entered", added }
    :report_changed(added, dropped) => Line { by, deed: "changed", added, dropped }
    :report_removed(dropped) => Line { by, deed: "removed", dropped }
    :readdressed(_) => Line { by, deed: "readdressed {shown.invitee_name}" }
  }
}

fn Group.check_paper(self, model: Model, at: Int, reader: Int) {
  (paper, id, member) = (model.papers[at], @paper_ids[at], @clients[reader])
  if paper.is_deleted {
    expect member.send(Server.reviews.of_paper(id)) fails e and e.kind is :not_found
    return
  }

  expect member.send(Server.paper_history.of_paper(id)).map(line_of) == paper.history

  page = member.send(Server.papers.one(id))
  expect page.details.author_ids == paper.authors.map(who => copy @ids[who])
  expect [page.earlier, page.next]
    == [paper.earlier, model.next_round(at)].map(link => link.map(other => Round {
      id: @paper_ids[other],
      journal: model.papers[other].journal,
    }))

  // Everyone is told of all who have had an author's rights, and of nobody else.
  told = member.post_call(Server.papers.one(id))
  for who, person_id in @ids {
    expect told.contains(person_id) == paper.ever_authors.has(who)
  }

  shown = member.send(Server.reviews.of_paper(id))
  expect shown.map(
    it => (copy it.reviewer.name, it.assessment.map(own => own.findings.map(f => f.weakness)))
  )
    == paper.reviews.keys().sorted().map(who => {
      (
        copy names[who],
        if paper.shows_review(who, reader) { some(copy paper.reviews[who]) } else { none },
      )
    })

  readable = paper.answers.keys().filter(tick => paper.shows_review(tick.0, reader))
  expect answers_for(member, id) == readable.sorted_by(tick => (tick.0, Int(tick.1))).map(tick => {
    (stance, by) = paper.answers[tick]
    "{names[tick.0]} {tick.1.name}: {stance.name} by {names[by]}"
  })

  is_to_do = not paper.is_submitted and paper.authors.has(reader) and paper.unanswered() > 0
  chores = member.send(Server.to_do.mine()).filter(it => it.paper_id == id)
  chore = chores.first_where(it => it.chore is :answer_ticks)
  expect chore?.unanswered == if is_to_do { some(paper.unanswered()) } else { none }

  awaits_report = paper.is_submitted and paper.report is none and model.next_round(at) is none
  expect chores.any(it => it.chore is :enter_report)
    == (awaits_report and paper.authors.has(reader))

  if paper.is_submitted { return }
  still_asked = paper.asked.keys().sorted().filter(who => {
    not model.leavers.has(who) and not model.is_barred(paper, who) and not paper.reviews.has(who)
  })

  expect member.send(Server.requests.of_paper(id)).open
      .map(it => (copy it.reviewer.name, it.is_declined))
    == still_asked.map(who => (copy names[who], paper.declined.has(who)))
  expect pairs_in(@clients[leader_at].send(Server.suggestions.for_paper(id)))
    == model.best_pairs(who => model.can_sign_in(who) and model.may_be_asked(paper, who))
}

fn Group.check_figures(self, model: Model, reader: Int) {
  (member, refereed) = (@clients[reader], model.refereed())
  expect member.send(Server.papers.list()).map(it => (it.review_count, it.raised, it.foreseen))
    == model.papers.reversed().filter(paper => not paper.is_deleted).map(paper => {
      (
        Int(paper.reviews.size),
        kinds.count(kind => paper.raised(kind)),
        kinds.count(kind => paper.foresaw(kind)),
      )
    })

  offered = member.send(Server.colleagues.possible_authors())
  for who, id in @ids {
    expect offered.first_where(it => it.id == id)?.has_left
      == if model.is_withdrawn(who) { none } else { some(model.leavers.has(who)) }
  }

  records = member.send(Server.foresight.everyone())
  for who, id in @ids {
    reviewed = refereed.filter(paper => paper.reviews.has(who))
    profile = member.send(Server.foresight.profile(id))
    expect profile.record.scores.map(it => (it.catches, it.chances, it.ticks)) == Weakness.all.map(
      kind => (
        model.catches(who, kind),
        reviewed.count(paper => paper.raised(kind)),
        reviewed.count(paper => paper.ticked(who, kind)),
      )
    )
    expect profile.papers.map(it => copy it.caught) == reviewed.reversed()
      .map(paper => kinds.filter(kind => paper.raised(kind) and paper.ticked(who, kind)))
    expect profile.record.scores.map(it => it.headed_off)
      == Weakness.all.map(kind => reviewed.count(paper => paper.headed_off(who, kind)))
    expect profile.papers.map(it => copy it.headed_off)
      == reviewed.reversed().map(paper => kinds.filter(kind => paper.headed_off(who, kind)))
    expect records.has(profile.record) == (not model.leavers.has(who) or not reviewed.is_empty())
  }

  spots = member.send(Server.blind_spots.overview()).spots
  for kind in kinds {
    raised_on = refereed.filter(paper => paper.raised(kind))
    foreseen = raised_on.count(paper => paper.foresaw(kind))
    unreviewed = raised_on.count(paper => paper.reviews.is_empty())
    spot = spots.first_where(it => it.weakness == kind)
    expect (spot?.foreseen else 0, spot?.unreviewed else 0, spot?.missed_on.size else 0)
      == (foreseen, unreviewed, raised_on.size - foreseen - unreviewed)
    expect (spot?.unfixed_on.size else 0) == refereed.count(paper => paper.left_unfixed(kind))
  }

  expect pairs_in(@clients[leader_at].send(Server.suggestions.for_authors([copy @ids[reader]])))
    == model.best_pairs(who => who != reader and model.can_sign_in(who))
}
