// The server's routes.
import server/backend
import server/http
import ./account
import ./account_mail
import ./book
import ./crew
import ./gangway
import ./pages
import ./pass_records
import ./passes
import ./people
import ./progress
import ./reset
import ./review
import ./state { database }
import ./voyages
import ./watches
import ./writing

pub fn config() -> http.Config {
  http.Config {
    logged_params: ["id"],  // The log shows each mutation's id, so it mustn't be a secret.
  }
}

// A file's add_routes serves its queries and mutations.
pub fn add(edit router: backend.Router) {
  account.add_routes(edit router)
  book.add_routes(edit router)
  crew.add_routes(edit router)
  gangway.add_routes(edit router)
  pages.add_routes(edit router)
  pass_records.add_routes(edit router)
  passes.add_routes(edit router)
  people.add_routes(edit router)
  progress.add_routes(edit router)
  reset.add_routes(edit router)
  review.add_routes(edit router)
  voyages.add_routes(edit router)
  watches.add_routes(edit router)
  writing.add_routes(edit router)
  backend.add_sign_out(edit router, database)
  router.background(() => account_mail.send_links(database))
}

// Says who sent each request.
pub fn identify(request: backend.Credentials) -> backend.Identity {
  backend.identify(request, database.members())
}
