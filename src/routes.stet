// The server's routes.
import server/backend
import server/http
import ./account
import ./account_mail
import ./agenda
import ./answers
import ./archive
import ./attending
import ./canceling
import ./closing
import ./directory
import ./moving
import ./notices
import ./organizing
import ./overview
import ./people
import ./poll_page
import ./polls
import ./reset
import ./state { database }

// To keep one user from filling the server, add `calls_per_tenant` (`stet doc OVERLOAD`).
pub fn config() -> http.Config {
  http.Config {
    logged_params: ["id"],  // The log shows each mutation's id, so it mustn't be a secret.
  }
}

// A file's add_routes serves its queries and mutations.
pub fn add(edit router: backend.Router) {
  account.add_routes(edit router)
  agenda.add_routes(edit router)
  answers.add_routes(edit router)
  archive.add_routes(edit router)
  attending.add_routes(edit router)
  canceling.add_routes(edit router)
  closing.add_routes(edit router)
  directory.add_routes(edit router)
  moving.add_routes(edit router)
  organizing.add_routes(edit router)
  overview.add_routes(edit router)
  people.add_routes(edit router)
  poll_page.add_routes(edit router)
  polls.add_routes(edit router)
  reset.add_routes(edit router)
  backend.add_sign_out(edit router, database)
  router.background(() => account_mail.send_codes(database))
  router.background(() => account_mail.send_links(database))
  router.background(() => notices.send_ordinary_news())
  router.background(() => notices.send_lost_bookings())
  router.background(() => notices.send_strandings())
}

// Says who sent each request.
pub fn identify(request: backend.Credentials) -> backend.Identity {
  backend.identify(request, database.members())
}
