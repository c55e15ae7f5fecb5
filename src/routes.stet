// The server's routes.
import server/backend
import server/http
import ./account
import ./account_mail
import ./backlog
import ./doors
import ./matching
import ./misses
import ./news
import ./outcomes
import ./people
import ./places
import ./plots
import ./reset
import ./sample
import ./scheduling
import ./standings
import ./state { database }
import ./untold
import ./villagers
import ./walks

// To keep one user from filling the server, add `calls_per_tenant` (`stet doc OVERLOAD`).
pub fn config() -> http.Config {
  http.Config {
    logged_params: ["id"],  // The log shows each mutation's id, so it mustn't be a secret.
  }
}

// A file's add_routes serves its queries and mutations.
pub fn add(edit router: backend.Router) {
  account.add_routes(edit router)
  backlog.add_routes(edit router)
  doors.add_routes(edit router)
  matching.add_routes(edit router)
  misses.add_routes(edit router)
  news.add_routes(edit router)
  outcomes.add_routes(edit router)
  people.add_routes(edit router)
  places.add_routes(edit router)
  plots.add_routes(edit router)
  reset.add_routes(edit router)
  sample.add_routes(edit router)
  scheduling.add_routes(edit router)
  standings.add_routes(edit router)
  untold.add_routes(edit router)
  villagers.add_routes(edit router)
  walks.add_routes(edit router)
  backend.add_sign_out(edit router, database)
  router.background(() => account_mail.send_codes(database))
  router.background(() => account_mail.send_links(database))
}

// Says who sent each request.
pub fn identify(request: backend.Credentials) -> backend.Identity {
  backend.identify(request, database.members())
}
