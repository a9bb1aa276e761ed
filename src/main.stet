// Starts the server, which embeds the built page. Its settings are HOST, PORT, HOSTS, DATA,
// STET_BEHIND_PROXY, ADMIN_EMAIL, ADMIN_PASSWORD and those in mail_settings.stet.

import cores
import settings
import system
import server/backend
import server/built_page
import server/compression
import server/config
import server/earlier_pages
import server/http
import server/members
import server/password_reset
import server/private_rows
import server/saved_state
import ./access
import ./answers
import ./first_leader
import ./invitations
import ./pairing
import ./people
import ./privacy
import ./refereed
import ./reviews
import ./routes
import ./state { database }
import ./suggestions

// Papers and reviews know a person by their account's id. If an account were ever removed, its
// owner could come back under a new id, and review their own papers.
claim never uses members.withdraw_invitation
claim never uses members.remove_account
claim never uses members.delete_account

// Only an invitee's address is ever changed, and nobody who has joined is made an invitee again.
claim never uses members.set_name except [invitations.set_address]
claim never uses members.set_password

// Only the first of each list can stop someone from leading, and it ends the links that they sent.
// The others are for invitees.
claim never uses members.set_role except [
  people.set_role,
  invitations.Invitation.save,
  invitations.set_address,
]

claim never uses members.disable except [
  people.set_has_left,
  invitations.withdraw,
  invitations.end_link,
]

// Only these send an invitation, and each saves its sender.
claim never uses password_reset.invite except [invitations.Invitation.save]

claim never uses password_reset.queue_code except [
  invitations.Invitation.save,
  invitations.NewAddress.save,
]

// Only these can look inside a saved practice review or its answers. The rules send nothing.
claim never uses private_rows.read_as except [access.review, access.answers, state.State.rules]

// Only these open a review. The first never opens a draft's, the second only the caller's own, and
// the next two only for the draft's authors. privacy.stet proves that the last gives nothing away.
claim never uses access.review except [
  refereed.outcome_of,
  reviews.own_review,
  answers.set,
  answers.unanswered_count,
  reviews.of_paper,
]

// The same goes for answers.
claim never uses access.answers except [
  refereed.outcome_of,
  reviews.save,
  answers.set,
  answers.unanswered_count,
  reviews.mine,
  reviews.of_paper,
]

// Reviewers are only ranked for these two queries, which only a leader can call.
claim never uses pairing.ranked_pairs except [suggestions.for_paper, suggestions.for_authors]

fn main() {
  system.private_file_modes()  // so that this machine's other users can't read what it saves
  host = settings.host("HOST") else "127.0.0.1"
  port = settings.port("PORT") else 8080
  routes.config().validate(host)  // so that a bad setting stops it before it upgrades the data
  var page = built_page.load()
  with saved_state.Store = database.open(state.store_options) {
    // After a deploy, a returning visitor then downloads only what has changed in the scripts.
    earlier_pages.remember(edit page, database.upload_folder().path)
    first_leader.add()

    // Up to four cores serve requests. They share what's provided above, and each has its own
    // copy of anything that's created inside this call (stet doc SERVICE.cores).
    cores.each(config.core_count(port), _ => {
      http.serve(
        host,
        port,
        routes.config(),
        routes.identify,
        backend.error_response,
        store: database.upkeep(),
        router => {
          routes.add(edit router)

          router.public_page("GET /*", page)
          router.health("/healthz", () => true)
        },
        order: compression.Gzipped(),
      )
    })
  }
}
