// The leader whom the settings add, since everyone else needs a leader to invite them.
import server/members
import ./roles { Role }
import ./state { database, Person }

// If the role went to whoever came first, a stranger could take over a new server. If no leader
// can sign in, a new ADMIN_EMAIL adds another.
pub fn add() {
  members.add_admin_from_env_with(
    "ADMIN_EMAIL",
    "ADMIN_PASSWORD",
    database,
    Role.leader.rank(),
    (draft, leader) => {
      draft.state.people.insert(leader.id, Person { name: "Group leader" })
    },
  )
}
