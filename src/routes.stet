// The server's HTTP routes. A van's route is in share/route.stet.
import server/backend
import server/http
import ./account
import ./account_mail
import ./bookings
import ./businesses
import ./fleets
import ./hires
import ./home
import ./people
import ./readings
import ./reset
import ./returns
import ./running_swaps
import ./state { database }
import ./swaps
import ./vans

pub fn config() -> http.Config {
  http.Config {
    logged_params: ["id"],  // The log shows each mutation's id, so it mustn't be a secret.
  }
}

// A file's add_routes serves its queries and mutations.
pub fn add(edit router: backend.Router) {
  account.add_routes(edit router)
  bookings.add_routes(edit router)
  businesses.add_routes(edit router)
  fleets.add_routes(edit router)
  hires.add_routes(edit router)
  home.add_routes(edit router)
  people.add_routes(edit router)
  readings.add_routes(edit router)
  reset.add_routes(edit router)
  returns.add_routes(edit router)
  running_swaps.add_routes(edit router)
  swaps.add_routes(edit router)
  vans.add_routes(edit router)
  backend.add_sign_out(edit router, database)
  router.background(() => account_mail.send_codes(database))
  router.background(() => account_mail.send_links(database))
}

// Says who sent each request.
pub fn identify(request: backend.Credentials) -> backend.Identity {
  backend.identify(request, database.members())
}
