// The server's routes.
import server/backend
import server/http
import ./account
import ./account_mail
import ./agenda
import ./clashes
import ./closures
import ./dated
import ./event_list
import ./events
import ./lessons
import ./notice_mail
import ./notices
import ./people
import ./preview
import ./reset
import ./rotation
import ./setup
import ./state { database }
import ./visits
import ./week

// To keep one user from filling the server, add `calls_per_tenant` (`stet doc OVERLOAD`).
pub fn config() -> http.Config {
  http.Config {
    logged_params: ["id"],  // The log shows each mutation's id, so it mustn't be a secret.
  }
}

// A file's add_routes serves its queries and mutations.
pub fn add(edit router: backend.Router) {
  account.add_routes(edit router)
  agenda.add_routes(edit router)
  clashes.add_routes(edit router)
  closures.add_routes(edit router)
  dated.add_routes(edit router)
  event_list.add_routes(edit router)
  events.add_routes(edit router)
  lessons.add_routes(edit router)
  notices.add_routes(edit router)
  people.add_routes(edit router)
  preview.add_routes(edit router)
  reset.add_routes(edit router)
  rotation.add_routes(edit router)
  setup.add_routes(edit router)
  visits.add_routes(edit router)
  week.add_routes(edit router)
  backend.add_sign_out(edit router, database)
  router.background(() => account_mail.send_links(database))
  router.background(() => notice_mail.send_all())
}

// Says who sent each request.
pub fn identify(request: backend.Credentials) -> backend.Identity {
  backend.identify(request, database.members())
}
