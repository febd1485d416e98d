// The server's routes.
import server/backend
import server/http
import ./account
import ./account_mail
import ./closing
import ./follow_ups
import ./interests
import ./leases
import ./outreach
import ./owners
import ./pasting
import ./people
import ./records
import ./representatives
import ./reset
import ./shares
import ./standings
import ./state { database }
import ./timeline
import ./tracts

pub fn config() -> http.Config {
  http.Config {
    logged_params: ["id"],  // The log shows each mutation's id, so it mustn't be a secret.
  }
}

// A file's add_routes serves its queries and mutations.
pub fn add(edit router: backend.Router) {
  account.add_routes(edit router)
  closing.add_routes(edit router)
  follow_ups.add_routes(edit router)
  interests.add_routes(edit router)
  leases.add_routes(edit router)
  outreach.add_routes(edit router)
  owners.add_routes(edit router)
  pasting.add_routes(edit router)
  people.add_routes(edit router)
  records.add_routes(edit router)
  representatives.add_routes(edit router)
  reset.add_routes(edit router)
  shares.add_routes(edit router)
  standings.add_routes(edit router)
  timeline.add_routes(edit router)
  tracts.add_routes(edit router)
  backend.add_sign_out(edit router, database)
  router.background(() => account_mail.send_links(database))
}

// Says who sent each request.
pub fn identify(request: backend.Credentials) -> backend.Identity {
  backend.identify(request, database.members())
}
