// Who may see and do what. Queries and mutations get their rows from these functions, and don't
// test the user themselves.
import calls
import server/backend { User }
import ./roles
import ./state { Paper, State }

pub type Action = read | update | delete | submit

// Returns why `user` may not do `action` to this paper, or none if they may. The page is told too,
// so it offers only what the server would allow.
pub fn refusal(user: User, saved: Paper, action: Action) -> Str? {
  who_may(action, saved.has_author(user.id), roles.is_leader(user.role))
    else when_may(action, saved.is_draft())
}

// In each table, the first row that matches wins.
table who_may(action: Action, is_author: Bool, is_leader: Bool) -> Str? {
  :update or :delete | false | false => "Only its authors or a group leader can change this paper."
  :submit            | false | _     => "Only its authors can mark this paper as submitted."
  _                  | _     | _     => none
}

table when_may(action: Action, is_draft: Bool) -> Str? {
  :delete | false => "A submitted paper can't be deleted, since its reviews are on the record."
  :submit | false => "This paper has already been marked as submitted."
  _       | _     => none
}

pub fn allowed(user: User, saved: Paper) -> List<Action> {
  Action.all.filter(action => refusal(user, saved, action) is none)
}

// Returns the paper if `user` may do `action` to it. Otherwise the page shows why they may not.
pub fn paper(db: State, user: User, id: Str, action: Action) -> Paper {
  saved =
    db.papers.get(id) else fail calls.not_found("There's no such paper. It may have been deleted.")
  if refusal(user, saved, action) is some(reason) { fail calls.forbidden(reason) }
  saved
}

pub fn check_may_add(user: User, new_paper: Paper) {
  if refusal(user, new_paper, :update) is not none {
    fail calls.forbidden("Include yourself. Only a group leader can add someone else's paper.")
  }
}
