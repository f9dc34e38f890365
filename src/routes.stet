// The server's routes.
import server/backend
import server/http
import server/verbs { Verbs }
import ./account
import ./account_mail
import ./amendments
import ./cars
import ./closing
import ./desk
import ./fleet
import ./months
import ./payroll
import ./people
import ./rates
import ./report
import ./reset
import ./review
import ./sheets
import ./state { database }
import ./statements
import ./trips

// To keep one user from filling the server, add `calls_per_tenant` (`stet doc OVERLOAD`).
pub fn config() -> http.Config {
  http.Config {
    logged_params: ["id"],  // The log shows each mutation's id, so it mustn't be a secret.
  }
}

// A file's add_routes serves its queries and mutations.
pub fn add(edit router: backend.Router) {
  account.add_routes(edit router)
  amendments.add_routes(edit router)
  cars.add_routes(edit router)
  closing.add_routes(edit router)
  desk.add_routes(edit router)
  fleet.add_routes(edit router)
  months.add_routes(edit router)
  people.add_routes(edit router)
  rates.add_routes(edit router)
  report.add_routes(edit router)
  reset.add_routes(edit router)
  review.add_routes(edit router)
  sheets.add_routes(edit router)
  statements.add_routes(edit router)
  trips.add_routes(edit router)
  router.read("GET /downloads/:month", report.download)
  router.read("GET /downloads/statements/:month", payroll.download)
  backend.add_sign_out(edit router, database)
  router.background(() => account_mail.send_links(database))
}

// Says who sent each request.
pub fn identify(request: backend.Credentials) -> backend.Identity {
  backend.identify(request, database.members())
}
