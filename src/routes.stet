// The server's routes.
import server/backend
import server/http
import ./account
import ./account_mail
import ./behaviors
import ./catalog
import ./history
import ./keys
import ./merges
import ./people
import ./removals
import ./reports
import ./requests
import ./reset
import ./runner
import ./state { database }

// To keep one user from filling the server, add `calls_per_tenant` (`stet doc OVERLOAD`).
pub fn config() -> http.Config {
  http.Config {
    logged_params: ["id"],  // The log shows each mutation's id, so it mustn't be a secret.
  }
}

// A file's add_routes serves its queries and mutations. Their addresses are made from the file's
// name, so renaming one of these files would move its routes.
pub fn add(edit router: backend.Router) {
  account.add_routes(edit router)
  behaviors.add_routes(edit router)
  catalog.add_routes(edit router)
  history.add_routes(edit router)
  keys.add_routes(edit router)
  merges.add_routes(edit router)
  people.add_routes(edit router)
  removals.add_routes(edit router)
  reports.add_routes(edit router)
  requests.add_routes(edit router)
  reset.add_routes(edit router)
  runner.add_routes(edit router)
  backend.add_sign_out(edit router, database)
  router.background(() => account_mail.send_codes(database))
  router.background(() => account_mail.send_links(database))
}

// Says who sent each request.
pub fn identify(request: backend.Credentials) -> backend.Identity {
  backend.identify(request, database.members())
}
