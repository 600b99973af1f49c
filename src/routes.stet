// The server's routes.
import server/backend
import server/http
import ./account
import ./account_mail
import ./archive
import ./conflicts
import ./directory
import ./draw
import ./findings
import ./history
import ./kitchens
import ./logbook
import ./notices
import ./odds
import ./people
import ./reminders
import ./reset
import ./rounds
import ./state { database }
import ./visits

// To keep one user from filling the server, add `calls_per_tenant` (`stet doc OVERLOAD`).
pub fn config() -> http.Config {
  http.Config {
    logged_params: ["id"],  // The log shows each mutation's id, so it mustn't be a secret.
  }
}

// A file's add_routes serves its queries and mutations.
pub fn add(edit router: backend.Router) {
  account.add_routes(edit router)
  archive.add_routes(edit router)
  conflicts.add_routes(edit router)
  directory.add_routes(edit router)
  draw.add_routes(edit router)
  findings.add_routes(edit router)
  history.add_routes(edit router)
  kitchens.add_routes(edit router)
  logbook.add_routes(edit router)
  odds.add_routes(edit router)
  people.add_routes(edit router)
  reset.add_routes(edit router)
  rounds.add_routes(edit router)
  visits.add_routes(edit router)
  backend.add_sign_out(edit router, database)
  router.background(() => account_mail.send_links(database))
  router.background(() => notices.pick_up_waiting_mail())
  router.background(() => notices.send_all())
  router.background(() => reminders.send_daily())
}

// Says who sent each request.
pub fn identify(request: backend.Credentials) -> backend.Identity {
  backend.identify(request, database.members())
}
