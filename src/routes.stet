// The server's routes.
import server/backend
import server/http
import ../share/log_limits
import ./account
import ./account_mail
import ./containers
import ./drafts
import ./editions
import ./estimates
import ./gate
import ./impact
import ./imports
import ./latest_date
import ./lines
import ./overview
import ./past_imports
import ./people
import ./reset
import ./sample
import ./state { database }
import ./statements

// To keep one user from filling the server, add `calls_per_tenant` (`stet doc OVERLOAD`).
pub fn config() -> http.Config {
  http.Config {
    logged_params: ["id"],  // The log shows each mutation's id, so it mustn't be a secret.
  }
}

// JSON can take six bytes for each of a log's, and the moves that were shown come with it.
const max_import_body = 8 * log_limits.max_bytes

// A file's add_routes serves its queries and mutations.
pub fn add(edit router: backend.Router) {
  account.add_routes(edit router)
  containers.add_routes(edit router)
  drafts.add_routes(edit router)
  editions.add_routes(edit router)
  estimates.add_routes(edit router)
  gate.add_routes(edit router)
  impact.add_routes(edit router)
  router.with(http.Options { max_body: max_import_body }, group => imports.add_routes(edit group))
  lines.add_routes(edit router)
  overview.add_routes(edit router)
  past_imports.add_routes(edit router)
  people.add_routes(edit router)
  reset.add_routes(edit router)
  sample.add_routes(edit router)
  statements.add_routes(edit router)
  backend.add_sign_out(edit router, database)
  router.background(() => account_mail.send_links(database))
  router.background(() => latest_date.keep_up())
}

// Says who sent each request.
pub fn identify(request: backend.Credentials) -> backend.Identity {
  backend.identify(request, database.members())
}
