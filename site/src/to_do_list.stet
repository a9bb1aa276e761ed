// The cards at the top of the first screen, for what's waiting on this person.
import icons { Icon }
import locale
import ../../src/to_do { Chore, Item }
import ./wording { ticks_unanswered }

pub view ToDoList(items: List<Item>) {
  var today = locale.local_date(Clock.now())

  if items.is_empty() { return }
  <ul class="to-do" aria-label="Waiting for you">
    for item in items key "{item.chore.name} {item.paper_id}" {
      <li class="card {item.chore.name}">
        <b>
          match item.chore {
            :review => {
              <Icon name={icons.list_checks}/> "You've been asked to review"
            }
            :answer_ticks => {
              <Icon name={icons.reply}/> {ticks_unanswered(item.unanswered)}
            }
            :choose_reviewers => { <Icon name={icons.user_plus}/> "Choose reviewers" }
            :enter_report => { <Icon name={icons.mail_open}/> "Heard from the referees?" }
          }
        </b>
        <a href="/papers/{item.paper_id}">{item.title}</a>
        if item.due is some(due) {
          if @today is some(today) and due < today {
            <small class="danger">"Overdue since {locale.date(due)}"</small>
          } else {
            <small class="muted">"Reviews wanted by {locale.date(due)}"</small>
          }
        }
      </li>
    }
  </ul>
}
