// The depot that scenes start from. Its one customer is Crust Bakery, where Ann works.
import server/scenarios { TestClient }
import ../share/route { DailyMiles, Route, Week }
import ../share/terms { Miles, Terms }
import ./account { signed_in }
import ./actions {
  adopt_suggestion, change_route, customer, hire_out, own_fleet, restart, terms_for,
}

// `depot` is the depot's admin, and `today` is the day of March that `go_to` last reached.
pub data Bakery { depot: TestClient, ann: TestClient, business_id: Text, today: Int = 1 }

// It has no vans yet.
pub fn bakery(name: Str = "Crust Bakery") -> Bakery {
  (ann, business_id) = customer("ann", name)
  Bakery { depot: signed_in("admin"), ann, business_id }
}

// There are 30 days to go, so AA11 will drive 3,000 miles and BB22 600. With the usual allowance,
// AA11's charge is £100, and a swap through 14 March clears it.
pub fn bakery_with_two_vans(aa11_allowance: Miles = 2_000) -> Bakery {
  crust = bakery()
  _ = crust.add_van(terms_for("AA11", aa11_allowance), coast())
  _ = crust.add_van(terms_for("BB22"), town())
  crust
}

// AA11 will be 1,000 miles over, which costs £100, and CC33 500 over, which costs £50. BB22 has
// room for 13 days of AA11's route, which clear its charge.
pub fn bakery_with_three_vans() -> Bakery {
  crust = bakery()
  _ = crust.add_van(terms_for("AA11"), coast())
  _ = crust.add_van(terms_for("BB22", 2_800), town())
  _ = crust.add_van(terms_for("CC33", 1_000), hills())
  crust
}

// The two vans swapped on 1 March, through the 14th.
pub fn bakery_in_swap(today: Int) -> Bakery {
  var crust = bakery_with_two_vans()
  adopt_suggestion(crust.ann)
  crust.go_to(today)
  crust
}

// Returns the hire's id.
pub fn Bakery.add_van(self, terms: Terms, route: Route? = none) -> Text {
  id = hire_out(@depot, @business_id, terms)
  if route is some(first_route) { change_route(@ann, id, first_route) }
  id
}

pub fn Bakery.van_id(self, registration: Str) -> Text {
  fleet = own_fleet(@ann)
  fleet.vans.first_where(van => van.terms.registration == registration)?.id
    else panic("the bakery has that van")
}

// Each van's projected miles, in the order that they were hired.
pub fn Bakery.miles(self) -> List<Int> { own_fleet(@ann).vans.map(van => van.projected_miles) }

// The server is restarted on the way.
pub fn Bakery.go_to(edit self, day: Int) {
  restart(days_later: day - @today)
  @today = day
  @depot = signed_in("admin")
  @ann = signed_in("ann")
}

// ## Its routes

pub fn coast(week: Week = :every_day) -> Route { Route { name: "Coast", daily_miles: 100, week } }

pub fn town(daily_miles: DailyMiles = 20, week: Week = :every_day) -> Route {
  Route { name: "Town", daily_miles, week }
}

pub fn hills() -> Route { Route { name: "Hills", daily_miles: 50, week: :every_day } }
pub fn spare() -> Route { Route { name: "Spare", daily_miles: 0, week: :every_day } }
