// The server's routes.
import server/backend
import server/http
import ./account
import ./account_mail
import ./answers
import ./clients
import ./companies
import ./company_scores
import ./comparison
import ./download
import ./notes
import ./overview
import ./people
import ./put_offs
import ./reset
import ./results
import ./round_mail
import ./rounds
import ./state { database }

pub fn config() -> http.Config {
  http.Config {
    logged_params: ["id"],  // The log shows each mutation's id, so it mustn't be a secret.
  }
}

// A file's add_routes serves its queries and mutations.
pub fn add(edit router: backend.Router) {
  account.add_routes(edit router)
  answers.add_routes(edit router)
  clients.add_routes(edit router)
  companies.add_routes(edit router)
  company_scores.add_routes(edit router)
  comparison.add_routes(edit router)
  notes.add_routes(edit router)
  overview.add_routes(edit router)
  people.add_routes(edit router)
  put_offs.add_routes(edit router)
  reset.add_routes(edit router)
  results.add_routes(edit router)
  rounds.add_routes(edit router)
  download.add_routes(edit router)
  backend.add_sign_out(edit router, database)
  router.background(() => account_mail.send_links(database))
  router.background(() => round_mail.send_queued())
  router.background(() => rounds.close_each_on_time())
}

// Says who sent each request.
pub fn identify(request: backend.Credentials) -> backend.Identity {
  backend.identify(request, database.members())
}
