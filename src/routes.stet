// The server's routes.
import server/backend
import server/http
import ./acceptances
import ./account
import ./account_mail
import ./agenda
import ./approval
import ./baselines
import ./comparison
import ./failures
import ./history
import ./people
import ./rankings
import ./ratings
import ./register
import ./reset
import ./reviews
import ./safeguards
import ./sign_off
import ./state { database }
import ./team
import ./verification
import ./worksheet

// Nothing limits how much one account can save, which is why accounts are by invitation.
pub fn config() -> http.Config {
  http.Config {
    logged_params: ["id"],  // The log shows each mutation's id, so it mustn't be a secret.
  }
}

// A file's add_routes serves its queries and mutations.
pub fn add(edit router: backend.Router) {
  acceptances.add_routes(edit router)
  account.add_routes(edit router)
  agenda.add_routes(edit router)
  approval.add_routes(edit router)
  baselines.add_routes(edit router)
  comparison.add_routes(edit router)
  failures.add_routes(edit router)
  history.add_routes(edit router)
  people.add_routes(edit router)
  rankings.add_routes(edit router)
  ratings.add_routes(edit router)
  register.add_routes(edit router)
  reset.add_routes(edit router)
  reviews.add_routes(edit router)
  safeguards.add_routes(edit router)
  sign_off.add_routes(edit router)
  team.add_routes(edit router)
  verification.add_routes(edit router)
  worksheet.add_downloads(edit router)
  backend.add_sign_out(edit router, database)
  router.background(() => account_mail.send_links(database))
}

// Says who sent each request.
pub fn identify(request: backend.Credentials) -> backend.Identity {
  backend.identify(request, database.members())
}
