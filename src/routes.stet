// The server's routes.
import server/backend
import server/http
import ./account
import ./account_mail
import ./answers
import ./blind_spots
import ./colleagues
import ./foresight
import ./paper_history
import ./papers
import ./people
import ./reports
import ./request_mail
import ./requests
import ./reset
import ./reviews
import ./rounds
import ./state { database }
import ./suggestions
import ./to_do

// To keep one user from filling the server, add `calls_per_tenant` (`stet doc OVERLOAD`).
pub fn config() -> http.Config {
  http.Config {
    logged_params: ["id"],  // The log shows each mutation's id, so it mustn't be a secret.
  }
}

// A file's add_routes serves its queries and mutations.
pub fn add(edit router: backend.Router) {
  account.add_routes(edit router)
  answers.add_routes(edit router)
  blind_spots.add_routes(edit router)
  colleagues.add_routes(edit router)
  foresight.add_routes(edit router)
  paper_history.add_routes(edit router)
  papers.add_routes(edit router)
  people.add_routes(edit router)
  reports.add_routes(edit router)
  requests.add_routes(edit router)
  reset.add_routes(edit router)
  reviews.add_routes(edit router)
  rounds.add_routes(edit router)
  suggestions.add_routes(edit router)
  to_do.add_routes(edit router)
  backend.add_sign_out(edit router, database)
  router.background(() => account_mail.send_links(database))
  router.background(() => request_mail.send_notices())
}

// Says who sent each request.
pub fn identify(request: backend.Credentials) -> backend.Identity {
  backend.identify(request, database.members())
}
