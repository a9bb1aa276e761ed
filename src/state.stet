// What the server saves, and the rules that it follows. Rows are held in memory, and each change is
// synced to a log on disk before the reply is sent.
import server/members
import server/saved_state
import server/store
import ../share/details { Details }
import ./roles
import ./roles { Role }

// A form shows the message that follows each `where`.
pub type UserName = Text
  where not it.is_blank() and it.char_count() <= 100, "Enter a name of up to 100 characters."

// Someone who has left keeps their row, since papers and reviews still name them.
pub data Person { name: UserName, has_left: Bool = false }

pub data Paper { details: Details }

// Every user may see all of these rows. In a table that would hurt to leak, make them private.
pub type State {
  pub people: store.Table<Text, Person> = store.Table(),  // by account id
  pub papers: store.Table<Text, Paper> = store.Table(),   // by id
}

pub State is store.Tables

pub const database = saved_state.Database<State>.new()

// Users sign in with an email address that they've shown is theirs. Their session is in a cookie.
pub const store_options: saved_state.Options = saved_state.Options {
  members: members.Options {
    token_transport: :cookie,
    names: :confirmed_emails,
    // This lets one leader demote or remove another.
    top_role: Role.leader.rank(),
  },
}

pub State is saved_state.Stored {
  keeps_members = true
  keeps_jobs = true
  staff_role = Role.leader.rank()  // The lowest rank for an export that takes `Staff`.

  // This runs after every change, whichever mutation, job or sign-up made it. If a rule is broken,
  // nothing is saved. To add a rule, copy one of these, and test it in state.tests.
  fn rules(before: State, after: State, edit tx: saved_state.Tx) {
    // A new table won't compile until it's listed here. Give it a rule, or write `name: _`.
    State { people, papers } = after

    only_own_name = people.all_changes(before.people, (id, _, _) => id == tx.user_id)
    tx.guard_rule(
      "only a leader changes someone else's details",
      only_own_name or roles.is_leader(tx.role),
    )

    only_own_papers = papers.all_changes(before.papers, (_, old_paper, new_paper) => {
      (old_paper else new_paper else return true).details.author_ids.has(tx.user_id)
    })

    tx.guard_rule("only its authors add or change a paper", only_own_papers)
  }
}

pub fn State.name_of(self, person_id: Str) -> Text { @people.get(person_id)?.name else "" }
