// The server's routes.
import server/backend
import server/http
import ./account
import ./account_mail
import ./amendments
import ./candidate_mail
import ./candidates
import ./drafts
import ./exams
import ./history
import ./people
import ./publishing
import ./questions
import ./rechecks
import ./requests
import ./reset
import ./results
import ./spreadsheets
import ./state { database }

pub fn config() -> http.Config {
  http.Config {
    logged_params: ["id"],  // The log shows each mutation's id, so it mustn't be a secret.
  }
}

// A file's add_routes serves its queries and mutations.
pub fn add(edit router: backend.Router) {
  account.add_routes(edit router)
  amendments.add_routes(edit router)
  candidates.add_routes(edit router)
  drafts.add_routes(edit router)
  exams.add_routes(edit router)
  history.add_routes(edit router)
  people.add_routes(edit router)
  publishing.add_routes(edit router)
  questions.add_routes(edit router)
  rechecks.add_routes(edit router)
  requests.add_routes(edit router)
  reset.add_routes(edit router)
  results.add_routes(edit router)
  spreadsheets.add_routes(edit router)
  backend.add_sign_out(edit router, database)
  router.background(() => account_mail.send_codes(database))
  router.background(() => account_mail.send_links(database))
  candidate_mail.add_senders(edit router)
}

// Says who sent each request.
pub fn identify(request: backend.Credentials) -> backend.Identity {
  backend.identify(request, database.members())
}
