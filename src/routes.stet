// The server's routes.
import server/backend
import server/http
import server/verbs { Verbs }
import ./account
import ./account_mail
import ./directing
import ./guessing
import ./passes
import ./people
import ./pictures
import ./portfolio
import ./redraws
import ./reminders
import ./reset
import ./results
import ./rounds
import ./sketches
import ./state { database }
import ./teams

// To keep one user from filling the server, add `calls_per_tenant` (`stet doc http.Config`).
pub fn config() -> http.Config {
  http.Config {
    logged_params: ["id"],  // The log shows each mutation's id, so it mustn't be a secret.
  }
}

// A file's add_routes serves its queries and mutations.
pub fn add(edit router: backend.Router) {
  account.add_routes(edit router)
  directing.add_routes(edit router)
  guessing.add_routes(edit router)
  passes.add_routes(edit router)
  people.add_routes(edit router)
  pictures.add_routes(edit router)
  portfolio.add_routes(edit router)
  redraws.add_routes(edit router)
  reminders.add_routes(edit router)
  reset.add_routes(edit router)
  results.add_routes(edit router)
  rounds.add_routes(edit router)
  sketches.add_routes(edit router)
  teams.add_routes(edit router)
  router.stream("GET /pictures/:round_id/:id", pictures.send)
  backend.add_sign_out(edit router, database)
  router.background(() => account_mail.send_codes(database))
  router.background(() => account_mail.send_links(database))
}

// Says who sent each request.
pub fn identify(request: backend.Credentials) -> backend.Identity {
  backend.identify(request, database.members())
}
