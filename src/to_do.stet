// What's waiting for one person.
import time
import server/backend { User }
import ./access
import ./requests
import ./state { Paper, State }

// These are in the order that they're listed in.
pub type Chore = review | choose_reviewers | enter_report

pub data Item { chore: Chore, paper_id: Text, title: Text, due: time.Date? }

// Within each kind of chore, whatever is due soonest comes first.
export query mine(user: User, db: State) -> List<Item> {
  var items = List<Item>()
  for row in db.papers.all() {
    (id, paper) = (row.key(), row.value())
    due = if paper.is_draft() { paper.details.reviews_due } else { none }
    for chore in Chore.all {
      if is_waiting(db, user, id, paper, chore) {
        items.push(Item { chore, paper_id: id, title: paper.details.title, due })
      }
    }
  }

  items.sorted_by(item => (Int(item.chore), item.due is none, item.due.map(day => "{day}") else ""))
}

fn is_waiting(db: State, user: User, id: Str, paper: Paper, chore: Chore) -> Bool {
  match chore {
    :review => requests.is_awaited(db, id, paper, user.id)
    :choose_reviewers =>
      access.refusal(user, paper, :ask) is none and requests.lined_up(db, id, paper) < 2
    :enter_report => access.refusal(user, paper, :report) is none and not db.reports.has(id)
  }
}
