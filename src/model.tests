// A plain model of NOTES.md, which the server is compared with. It calls none of the server's code.
// People are positions in `names`, which are in order, and papers are positions in `Model.papers`.
import ../share/answer { Stance }
import ../share/weaknesses { Weakness }

pub const names: List<Text> = ["Ann", "Bo", "Cy", "Di", "Ed", "Flo", "Group leader", "Gus"]
pub const leader_at: Int = names.find("Group leader") else never

pub type Act =
  | add(authors: List<Int>)
  | set_authors(List<Int>)
  | review(List<Weakness>)
  | note(Weakness, Text)
  | answer(reviewer: Int, kind: Weakness, stance: Stance?)
  | withdraw
  | submit
  | delete
  | report(List<Weakness>)
  | remove_report
  | try_again(journal: Text)
  | ask(Int)
  | cancel(Int)
  | decline
  | set_has_left(Int, Bool)
  | readdress(Int, is_accepted: Bool)

pub data Step { by: Int, paper: Int, act: Act }

pub data Paper {
  authors: List<Int>,
  ever_authors: List<Int>,
  journal: Text = "",
  earlier: Int? = none,
  is_submitted: Bool = false,
  is_deleted: Bool = false,
  reviews: Map<Int, List<Weakness>> = Map(),
  notes: Map<(Int, Weakness), Text> = Map(),
  answers: Map<(Int, Weakness), (Stance, Int)> = Map(),  // with who gave each
  report: List<Weakness>? = none,
  asked: Set<Int> = Set(),
  declined: Set<Int> = Set(),
  history: List<Line> = [],
}

pub data Line { by: Text, deed: Text, added: List<Weakness> = [], dropped: List<Weakness> = [] }

pub data Model { papers: List<Paper> = [], leavers: Set<Int> = Set(), invitees: Set<Int> }

pub fn Model.can_sign_in(self, who: Int) -> Bool {
  not @leavers.has(who) and not @invitees.has(who)
}

pub fn Model.is_withdrawn(self, who: Int) -> Bool { @leavers.has(who) and @invitees.has(who) }

pub fn Model.next_round(self, at: Int) -> Int? {
  @papers.find_where(paper => paper.earlier == at and not paper.is_deleted)
}

// Whether they are or were an author of this round or an earlier one.
pub fn Model.is_barred(self, paper: Paper, who: Int) -> Bool {
  paper.ever_authors.has(who) or (paper.earlier is some(at) and @is_barred(@papers[at], who))
}

// Whether they have a review of this round or a later one.
fn Model.reviewed_from(self, at: Int, who: Int) -> Bool {
  @papers[at].reviews.has(who) or (@next_round(at) is some(next) and @reviewed_from(next, who))
}

// ## Who may do what

pub fn Model.allows(self, step: Step) -> Bool {
  (by, is_leader) = (step.by, step.by == leader_at)
  if not @can_sign_in(by) { return false }
  if step.act is :readdress(who, _) { return is_leader and @invitees.has(who) }
  if step.act is :set_has_left(who, _) { return is_leader and who != by }
  if step.act is :add(authors) {
    return (is_leader or authors.has(by)) and authors.all(who => not @is_withdrawn(who))
  }

  paper = @papers[step.paper]
  if paper.is_deleted { return false }
  (is_author, is_draft) = (paper.authors.has(by), not paper.is_submitted)
  may_review = is_draft and not @is_barred(paper, by)
  match step.act {
    :set_authors(authors) => (is_author or is_leader)
      and authors.all(who => paper.authors.has(who) or not @is_withdrawn(who))
      and authors.all(who => not @reviewed_from(step.paper, who))
    :review(_) | :note(_, _) => may_review
    :withdraw => is_draft and not paper.ever_authors.has(by)
    :answer(who, kind, _) => is_author and is_draft and paper.ticked(who, kind)
    :submit => is_author and is_draft
    :delete => (is_author or is_leader) and is_draft
    :report(_) | :remove_report => is_author and not is_draft
    :try_again(_) => (is_author or is_leader) and not is_draft and @next_round(step.paper) is none
    :ask(who) => is_leader and is_draft and @may_be_asked(paper, who)
    :cancel(_) => is_leader and is_draft
    :decline => may_review and paper.asked.has(by) and not paper.reviews.has(by)
    :add(_) | :set_has_left(_, _) | :readdress(_, _) => never
  }
}

pub fn Model.apply(edit self, step: Step) {
  if step.act is :add(authors) {
    return @papers.push(Paper { authors, ever_authors: authors })
  }

  if step.act is :try_again(journal) {
    Paper { authors, ever_authors, .. } = copy @papers[step.paper]
    return @papers.push(Paper { authors, ever_authors, journal, earlier: step.paper })
  }

  if step.act is :set_has_left(who, has_left) {
    if has_left { _ = @leavers.add(who) } else { _ = @leavers.swap_remove(who) }
    return
  }

  if step.act is :readdress(who, is_accepted) {
    _ = @leavers.swap_remove(who)
    if is_accepted { _ = @invitees.swap_remove(who) }
    for edit paper in @papers {
      if paper.ever_authors.has(who) {
        paper.history.push(Line { by: names[step.by], deed: "readdressed {names[who]}" })
      }
    }

    return
  }

  edit paper = @papers[step.paper]
  match step.act {
    :set_authors(authors) => {
      paper.authors = authors
      paper.ever_authors.extend(authors)
    }
    // This sends the ticks with no notes.
    :review(ticks) => {
      paper.reviews[step.by] = ticks
      for kind in Weakness.all {
        if not ticks.has(kind) { _ = paper.answers.swap_remove((step.by, kind)) }
        paper.set_note(step.by, kind, "")
      }
    }
    :note(kind, text) => {
      _ = paper.reviews.get_or_insert(step.by, [])
      if paper.ticked(step.by, kind) { paper.set_note(step.by, kind, text) }
    }
    :answer(who, kind, some(stance)) => paper.answers[(who, kind)] = (stance, step.by)
    :answer(who, kind, none) => _ = paper.answers.swap_remove((who, kind))
    :withdraw => {
      _ = paper.reviews.swap_remove(step.by)
      paper.notes.retain((tick, _) => tick.0 != step.by)
      paper.answers.retain((tick, _) => tick.0 != step.by)
    }
    :submit => {
      paper.is_submitted = true
      paper.history.push(Line { by: names[step.by], deed: "submitted" })
    }
    :delete => paper.is_deleted = true
    :report(raised) => paper.set_report(step.by, raised)
    :remove_report => paper.set_report(step.by, none)
    :ask(who) => if not paper.reviews.has(who) { _ = paper.asked.add(who) }
    :cancel(who) => _ = (paper.asked.swap_remove(who), paper.declined.swap_remove(who))
    :decline => _ = paper.declined.add(step.by)
    :add(_) | :try_again(_) | :set_has_left(_, _) | :readdress(_, _) => never
  }
}

fn Paper.set_note(edit self, who: Int, kind: Weakness, text: Str) {
  if text != (@notes.get((who, kind)) else "") { _ = @answers.swap_remove((who, kind)) }
  @notes[(who, kind)] = text
}

fn Paper.set_report(edit self, by: Int, report: List<Weakness>?) {
  if report == @report { return }
  (was, now) = (copy @report else [], copy report else [])
  @history.push(Line {
    by: names[by],
    deed: if @report is none { "entered" } else if report is none { "removed" } else { "changed" },
    added: now.filter(kind => not was.has(kind)),
    dropped: was.filter(kind => not now.has(kind)),
  })

  @report = report
}

pub fn Model.may_be_asked(self, paper: Paper, who: Int) -> Bool {
  not @leavers.has(who) and not @is_barred(paper, who) and not paper.declined.has(who)
}

pub fn Paper.shows_review(self, reviewer: Int, reader: Int) -> Bool {
  @is_submitted or reader == reviewer or @authors.has(reader)
}

// ## The figures

pub fn Paper.raised(self, kind: Weakness) -> Bool { @report?.has(kind) == true }

pub fn Paper.ticked(self, who: Int, kind: Weakness) -> Bool { @reviews.get(who)?.has(kind) == true }

pub fn Paper.foresaw(self, kind: Weakness) -> Bool {
  @raised(kind) and @reviews.any((_, ticks) => ticks.has(kind))
}

pub fn Paper.unanswered(self) -> Int { @reviews.values().sum(ticks => ticks.size) - @answers.size }

pub fn Paper.headed_off(self, who: Int, kind: Weakness) -> Bool {
  @answers.get((who, kind)) is some((:fixed, _)) and @report is not none and not @raised(kind)
}

pub fn Paper.left_unfixed(self, kind: Weakness) -> Bool {
  stances = @answers.keys().filter(tick => tick.1 == kind).map(tick => @answers[tick].0)
  @raised(kind) and (stances.has(:wont_fix) or stances.has(:disagree)) and not stances.has(:fixed)
}

pub fn Model.refereed(self) -> List<Paper> { @papers.filter(paper => paper.report is not none) }

pub fn Model.catches(self, who: Int, kind: Weakness) -> Int {
  @papers.count(paper => paper.raised(kind) and paper.ticked(who, kind))
}

// The best four pairs among those who are eligible, with the kinds that each covers.
pub fn Model.best_pairs(self, is_eligible: fn(Int) -> Bool) -> List<(Text, Text, Int)> {
  var pairs = List<(Int, Int, Int, Int)>()
  for one in 0..names.size {
    for other in one + 1..names.size {
      if not is_eligible(one) or not is_eligible(other) { continue }
      by_kind = Weakness.all.map(kind => @catches(one, kind) + @catches(other, kind))
      covered = by_kind.count(catches => catches > 0)
      if covered > 0 { pairs.push((-covered, -by_kind.sum(), one, other)) }
    }
  }

  pairs.sort()
  pairs.truncate(4)
  pairs.map(pair => (copy names[pair.2], copy names[pair.3], -pair.0))
}
