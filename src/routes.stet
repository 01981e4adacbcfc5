// The server's routes.
import server/backend
import server/http
import ./account
import ./account_mail
import ./agenda
import ./bookings
import ./meetings
import ./people
import ./quotes
import ./reset
import ./setup
import ./state { database }
import ./update_mail
import ./updates

pub fn config() -> http.Config {
  http.Config {
    logged_params: ["id"],  // The log shows each mutation's id, so it mustn't be a secret.
  }
}

// A file's add_routes serves its queries and mutations.
pub fn add(edit router: backend.Router) {
  account.add_routes(edit router)
  agenda.add_routes(edit router)
  bookings.add_routes(edit router)
  meetings.add_routes(edit router)
  people.add_routes(edit router)
  quotes.add_routes(edit router)
  reset.add_routes(edit router)
  setup.add_routes(edit router)
  updates.add_routes(edit router)
  backend.add_sign_out(edit router, database)
  router.background(() => account_mail.send_codes(database))
  router.background(() => account_mail.send_links(database))
  router.background(() => update_mail.send_all())
}

// Says who sent each request.
pub fn identify(request: backend.Credentials) -> backend.Identity {
  backend.identify(request, database.members())
}
