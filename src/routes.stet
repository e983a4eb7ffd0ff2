// The server's routes.
import server/backend
import server/http
import server/verbs { Verbs }
import ./account
import ./account_mail
import ./agreements
import ./contacts
import ./days_off
import ./downloads
import ./notices
import ./overviews
import ./people
import ./projects
import ./proposals
import ./requests
import ./reset
import ./state { database }
import ./stop_dates
import ./threads

pub fn config() -> http.Config {
  http.Config {
    logged_params: ["id"],  // The log shows each mutation's id, so it mustn't be a secret.
  }
}

// A file's add_routes serves its queries and mutations.
pub fn add(edit router: backend.Router) {
  account.add_routes(edit router)
  agreements.add_routes(edit router)
  contacts.add_routes(edit router)
  days_off.add_routes(edit router)
  overviews.add_routes(edit router)
  people.add_routes(edit router)
  projects.add_routes(edit router)
  proposals.add_routes(edit router)
  requests.add_routes(edit router)
  reset.add_routes(edit router)
  threads.add_routes(edit router)
  router.stream("GET /files/:project_id/:number/:step/:index", downloads.send)
  backend.add_sign_out(edit router, database)
  router.background(() => account_mail.send_links(database))
  router.background(() => stop_dates.keep_dates())
  router.background(() => notices.send_queued())
}

// Says who sent each request.
pub fn identify(request: backend.Credentials) -> backend.Identity {
  backend.identify(request, database.members())
}
