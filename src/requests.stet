// The leader asks colleagues to review a draft, and they can decline. Nobody needs to be asked in
// order to review.
import calls
import server/backend { Staff, Tx, User }
import ./access
import ./colleagues
import ./colleagues { Colleague }
import ./facts
import ./manuscript
import ./request_mail
import ./state { Paper, Request, State }

pub data ShownRequest { reviewer: Colleague, is_declined: Bool, is_mine: Bool }

// `open` has the requests that haven't led to a review. `askable` is empty for all but a leader.
pub data Lineup { open: List<ShownRequest> = [], askable: List<Colleague> = [], lined_up: Int }

export query of_paper(user: User, db: State, id: Text) -> Lineup {
  paper = access.paper(db, user, id, :read)
  may_ask = access.refusal(db, user, paper, :ask) is none
  var lineup = Lineup { lined_up: lined_up(db, id, paper) }
  for reviewer in colleagues.everyone(db) {
    if not could_still_review(db, id, paper, reviewer.id) { continue }
    if db.requests.get((id, reviewer.id)) is some(request) {
      lineup.open.push(ShownRequest {
        reviewer,
        is_declined: request.is_declined,
        is_mine: reviewer.id == user.id,
      })
    } else if may_ask {
      lineup.askable.push(reviewer)
    }
  }

  lineup
}

pub fn is_awaited(db: State, id: Str, paper: Paper, person_id: Str) -> Bool {
  db.requests.get((id, person_id))?.is_declined == false
    and could_still_review(db, id, paper, person_id)
}

// Counts the reviews that have been given and those that are awaited.
pub fn lined_up(db: State, id: Str, paper: Paper) -> Int {
  asked = db.requests.all().under(id).keys()
  db.reviews.count_under(id) + asked.count(key => is_awaited(db, id, paper, key.1))
}

// A request lapses once this is false, as when the person reviews, leaves or becomes an author.
fn could_still_review(db: State, id: Str, paper: Paper, person_id: Str) -> Bool {
  paper.is_draft()
    and db.is_in_group(person_id)
    and not db.reviews.has((id, person_id))
    and not manuscript.is_barred(db, paper, person_id)
}

// Asks all of them or none. Someone who has been asked or has reviewed already is left as they are.
export mutation ask(staff: Staff, edit db: State, edit tx: Tx, id: Text, reviewer_ids: List<Text>) {
  paper = access.paper(db, User.of_staff(staff), id, :ask)
  for reviewer_id in reviewer_ids {
    check_can_be_asked(db, id, paper, reviewer_id)
    key = (id, reviewer_id)
    if db.requests.has(key) or db.reviews.has(key) { continue }
    db.requests.insert(key, Request {})
    request_mail.queue(edit tx, id, reviewer_id)
  }
}

fn check_can_be_asked(db: State, id: Str, paper: Paper, person_id: Str) {
  if not db.is_in_group(person_id) { fail calls.invalid("That person is no longer in the group.") }

  name = db.name_of(person_id)
  match manuscript.authorship(db, paper, person_id) {
    :current | :former =>
      fail calls.invalid("{name} can't review a paper that they've been an author of.")
    :earlier_round =>
      fail calls.invalid("{name} has been an author of an earlier round, so can't review this one.")
    :not_ever => {}
  }

  if db.has_declined(id, person_id) {
    fail calls.invalid("{name} has declined to review this paper.")
  }
}

// This also removes a request that was declined, so that the person can be asked again.
export mutation cancel(staff: Staff, edit db: State, id: Text, reviewer_id: Text) {
  _ = access.paper(db, User.of_staff(staff), id, :ask)
  db.requests.remove((id, reviewer_id))
}

export mutation decline(user: User, edit db: State, id: Text) {
  claim if succeeds { not facts.may_be_suggested(db, id, user.id) }

  _ = access.paper(db, user, id, :review)
  if db.reviews.has((id, user.id)) { fail calls.invalid("You've already reviewed this paper.") }
  if not db.requests.has((id, user.id)) {
    fail calls.invalid("You aren't being asked to review this paper.")
  }

  db.requests.put((id, user.id), Request { is_declined: true })
}
