// The server's routes.
import server/backend
import server/http
import ./account
import ./account_mail
import ./closing
import ./findings
import ./finds
import ./handovers
import ./matching
import ./nil_reports
import ./notices
import ./people
import ./questions
import ./recalls
import ./reports
import ./reset
import ./state { database }
import ./stores
import ./transfers
import ./ward_mail
import ./wards

pub fn config() -> http.Config {
  http.Config {
    logged_params: ["id"],  // The log shows each mutation's id, so it mustn't be a secret.
  }
}

// A file's add_routes serves its queries and mutations.
pub fn add(edit router: backend.Router) {
  account.add_routes(edit router)
  closing.add_routes(edit router)
  findings.add_routes(edit router)
  finds.add_routes(edit router)
  handovers.add_routes(edit router)
  matching.add_routes(edit router)
  nil_reports.add_routes(edit router)
  notices.add_routes(edit router)
  people.add_routes(edit router)
  questions.add_routes(edit router)
  recalls.add_routes(edit router)
  reports.add_routes(edit router)
  reset.add_routes(edit router)
  stores.add_routes(edit router)
  transfers.add_routes(edit router)
  wards.add_routes(edit router)
  backend.add_sign_out(edit router, database)
  router.background(() => account_mail.send_codes(database))
  router.background(() => account_mail.send_links(database))
  router.background(() => ward_mail.send_letters())
  router.background(() => ward_mail.send_briefings())
}

// Says who sent each request.
pub fn identify(request: backend.Credentials) -> backend.Identity {
  backend.identify(request, database.members())
}
