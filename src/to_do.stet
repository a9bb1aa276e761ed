// What's waiting for one person.
import time
import server/backend { User }
import ./access
import ./answers
import ./requests
import ./state { Paper, State }

// These are in the order that they're listed in.
pub type Chore = review | answer_ticks | choose_reviewers | enter_report

// Only `:answer_ticks` has a number of ticks that are `unanswered`.
pub data Item { chore: Chore, paper_id: Text, title: Text, due: time.Date?, unanswered: Int = 0 }

// Within each kind of chore, whatever is due soonest comes first.
export query mine(user: User, db: State) -> List<Item> {
  var items = List<Item>()
  for row in db.papers.all() {
    (id, paper) = (row.key(), row.value())
    for chore in Chore.all {
      if waiting(db, user, id, paper, chore) is some(item) { items.push(item) }
    }
  }

  items.sorted_by(item => (Int(item.chore), item.due is none, item.due.map(day => "{day}") else ""))
}

fn waiting(db: State, user: User, id: Str, paper: Paper, chore: Chore) -> Item? {
  unanswered = if chore is :answer_ticks { answers.unanswered_count(db, user, id) } else { 0 }

  is_waiting = match chore {
    :review => requests.is_awaited(db, id, paper, user.id)
    :answer_ticks => unanswered > 0
    :choose_reviewers =>
      access.refusal(db, user, paper, :ask) is none and requests.lined_up(db, id, paper) < 2
    :enter_report => access.refusal(db, user, paper, :report) is none
      and not db.reports.has(id)
      and db.next_round_id(id) is none
  }

  if not is_waiting { return none }
  due = if chore is :review | :choose_reviewers { paper.details.reviews_due } else { none }
  Item { chore, paper_id: id, title: paper.details.title, due, unanswered }
}
