// The server's routes.
import server/backend
import server/http
import ./account
import ./account_mail
import ./announcing
import ./batches
import ./exams
import ./holidays
import ./home
import ./jee
import ./people
import ./picks
import ./plans
import ./postponing
import ./reset
import ./slips
import ./state { database }
import ./syllabus

// To keep one user from filling the server, add `calls_per_tenant` (`stet doc OVERLOAD`).
pub fn config() -> http.Config {
  http.Config {
    logged_params: ["id"],  // The log shows each mutation's id, so it mustn't be a secret.
  }
}

// A file's add_routes serves its queries and mutations.
pub fn add(edit router: backend.Router) {
  account.add_routes(edit router)
  announcing.add_routes(edit router)
  batches.add_routes(edit router)
  exams.add_routes(edit router)
  holidays.add_routes(edit router)
  home.add_routes(edit router)
  jee.add_routes(edit router)
  people.add_routes(edit router)
  picks.add_routes(edit router)
  plans.add_routes(edit router)
  postponing.add_routes(edit router)
  reset.add_routes(edit router)
  slips.add_routes(edit router)
  syllabus.add_routes(edit router)
  backend.add_sign_out(edit router, database)
  router.background(() => account_mail.send_codes(database))
  router.background(() => account_mail.send_links(database))
}

// Says who sent each request.
pub fn identify(request: backend.Credentials) -> backend.Identity {
  backend.identify(request, database.members())
}
