// Who has written or reviewed the rounds of a paper's manuscript, and so who is barred from doing
// the other. The rounds are looked up each time, since any round's authors can change. Each walk
// ends, because a round only follows an older one, and never changes which.
import ./facts
import ./state { Paper, State }

// Someone's closest tie to a paper. All but the last bar them from reviewing it.
pub type Authorship = current | former | earlier_round | not_ever

pub fn authorship(db: State, paper: Paper, person_id: Str) -> Authorship {
  match authorship_of_round(paper, person_id) {
    :not_ever if wrote_earlier_round(db, paper, person_id) => :earlier_round
    own => own
  }
}

// This leaves out the earlier rounds, and the time that it takes to walk them.
pub fn authorship_of_round(paper: Paper, person_id: Str) -> Authorship {
  if paper.has_author(person_id) {
    :current
  } else if paper.ever_had_author(person_id) {
    :former
  } else {
    :not_ever
  }
}

pub fn is_barred(db: State, paper: Paper, person_id: Str) -> Bool {
  authorship(db, paper, person_id) is not :not_ever
}

// Whether they are or were an author of any round before this one.
pub fn wrote_earlier_round(db: State, paper: Paper, person_id: Str) -> Bool {
  claim result == facts.wrote_earlier_round(db.papers, paper, person_id)

  earlier_round_ids(db, paper).any(id => db.papers.get(id)?.ever_had_author(person_id) == true)
}

fn earlier_round_ids(db: State, paper: Paper) -> List<Text> {
  claim every id: Text {
    result.has(id) == facts.is_earlier_round(db.papers, id, paper)
  }

  var ids = List<Text>(), earlier_id = copy paper.earlier_id
  while copy earlier_id is some(id) {
    invariant earlier_id == facts.round_before(db.papers, paper, ids.size)
    invariant every i in 0..ids.size { facts.round_before(db.papers, paper, i) == ids[i] }

    earlier_id = db.papers.get(id)?.earlier_id
    ids.push(id)
  }

  prove every steps: facts.Steps {
    if steps.count >= ids.size { facts.round_before(db.papers, paper, steps.count) is none }
  } by {
    facts.none_before_the_first(db.papers, paper, ids.size, steps.count)
  }

  prove every i in 0..ids.size { facts.is_earlier_round(db.papers, ids[i], paper) } by {
    facts.reaches_earlier_round(db.papers, paper, facts.Steps { count: i }, ids[i])
  }

  ids
}

pub fn reviewed_later_round(db: State, paper_id: Str, person_id: Str) -> Bool {
  claim result == any id: Text {
    db.papers.row(id) is some(later)
      and facts.is_earlier_round(db.papers, paper_id, later)
      and db.reviews.row((id, person_id)) is not none
  }

  later_round_ids(db, paper_id).any(id => db.reviews.has((id, person_id)))
}

fn later_round_ids(db: State, paper_id: Str) -> List<Text> {
  claim every id: Text {
    result.has(id)
      == (db.papers.row(id) is some(later) and facts.is_earlier_round(db.papers, paper_id, later))
  }

  var ids = List<Text>(), last_id = Text(paper_id)
  while db.next_round_id(last_id) is some(next_id) {
    invariant every id: Text {
      if db.papers.row(id) is some(later) {
        facts.is_earlier_round(db.papers, paper_id, later)
          == (ids.has(id) or facts.is_earlier_round(db.papers, last_id, later))
      } else {
        not ids.has(id)
      }
    }

    prove every id: Text {
      if db.papers.row(id) is some(later) {
        facts.is_earlier_round(db.papers, last_id, later)
          == (id == next_id or facts.is_earlier_round(db.papers, next_id, later))
      }
    } by {
      if db.papers.row(id) is some(later) {
        facts.later_rounds_follow_the_next(db.papers, last_id, next_id, later)
      }
    }

    ids.push(next_id)
    last_id = next_id
  }

  ids
}
