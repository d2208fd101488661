// The server's routes.
import server/backend
import server/http
import ./account
import ./account_mail
import ./assemblies
import ./letter_list
import ./letters
import ./owed
import ./part_lists
import ./people
import ./prices
import ./regions
import ./register
import ./reports
import ./reset
import ./state { database }
import ./statements
import ./targets
import ./teams

// To keep one user from filling the server, add `calls_per_tenant` (`stet doc OVERLOAD`).
pub fn config() -> http.Config {
  http.Config {
    logged_params: ["id"],  // The log shows each mutation's id, so it mustn't be a secret.
  }
}

// A file's add_routes serves its queries and mutations.
pub fn add(edit router: backend.Router) {
  account.add_routes(edit router)
  assemblies.add_routes(edit router)
  letter_list.add_routes(edit router)
  letters.add_routes(edit router)
  owed.add_routes(edit router)
  part_lists.add_routes(edit router)
  people.add_routes(edit router)
  regions.add_routes(edit router)
  register.add_routes(edit router)
  reports.add_routes(edit router)
  reset.add_routes(edit router)
  statements.add_routes(edit router)
  targets.add_routes(edit router)
  teams.add_routes(edit router)

  // The largest takes about 6 s, which a slower machine could stretch past the usual 10.
  router.with(http.Options { cpu: 30s }, group => prices.add_routes(edit group))
  backend.add_sign_out(edit router, database)
  router.background(() => account_mail.send_codes(database))
  router.background(() => account_mail.send_links(database))
}

// Says who sent each request.
pub fn identify(request: backend.Credentials) -> backend.Identity {
  backend.identify(request, database.members())
}
