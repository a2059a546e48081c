// The server's routes.
import server/backend
import server/http
import ./account
import ./account_mail
import ./activity
import ./backfills
import ./board
import ./example
import ./following
import ./impact
import ./people
import ./rebuilds
import ./reset
import ./state { database }
import ./tables
import ./take_backs
import ./warnings

// To keep one user from filling the server, add `calls_per_tenant` (`stet doc OVERLOAD`).
pub fn config() -> http.Config {
  http.Config {
    logged_params: ["id"],  // The log shows each mutation's id, so it mustn't be a secret.
  }
}

// A file's add_routes serves its queries and mutations.
pub fn add(edit router: backend.Router) {
  account.add_routes(edit router)
  activity.add_routes(edit router)

  // A backfill lists every run of bad days in every table.
  router.with(http.Options { max_body: 16 << 20 }, group => backfills.add_routes(edit group))
  board.add_routes(edit router)
  example.add_routes(edit router)
  following.add_routes(edit router)
  impact.add_routes(edit router)
  people.add_routes(edit router)
  rebuilds.add_routes(edit router)
  reset.add_routes(edit router)
  tables.add_routes(edit router)
  take_backs.add_routes(edit router)
  warnings.add_routes(edit router)
  backend.add_sign_out(edit router, database)
  router.background(() => account_mail.send_codes(database))
  router.background(() => account_mail.send_links(database))
}

// Says who sent each request.
pub fn identify(request: backend.Credentials) -> backend.Identity {
  backend.identify(request, database.members())
}
