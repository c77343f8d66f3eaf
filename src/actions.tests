// What people do in a scene, by the calls that the page would make. A day is given as a day of
// March 2027, since a scene starts on the 1st. account.tests and people.tests have the accounts.
import calls { Edit, Seen }
import test_tabs { BrowserTab }
import server/scenarios { TestClient, kill, start, wait }
import ../share/route { DailyMiles, Route, RouteName, march }
import ../share/terms { Miles, Terms }
import ./account { signed_in }
import ./bookings { ListedBooking }
import ./businesses
import ./fleets { Fleet }
import ./hires
import ./home
import ./people { invited }
import ./readings { Handover }
import ./returns { ChargeBasis, FinalReading }
import ./running_swaps { Ending }
import ./suggestions { Suggestion }
import ./swaps
import ./van { sample_van }
import ./vans { VanDetail }

// Whatever the server shows afterward has come from its disk.
pub fn restart(days_later: Int = 0) {
  kill()
  wait(24h * days_later)
  start([])
}

// ## Hires

// Adds a business, and returns someone who works for it and its id.
pub fn customer(name: Str, business: Str) -> (TestClient, Text) {
  id = signed_in("admin").send(Server.businesses.add(business))
  (invited(name, business_id: id).0, id)
}

// The hire costs 10p for each mile over.
pub fn terms_for(registration: Str, allowance: Miles = 2_000, end_day: Int = 31) -> Terms {
  Terms { ..sample_van().terms, registration, allowance, end_date: march(end_day) }
}

// The hire starts on 1 March, with 5,000 on the clock.
pub fn hire_out(depot: TestClient, business_id: Str, terms: Terms) -> Text {
  depot.send(Server.hires.open(business_id, march(1), 5_000, terms))
}

pub fn move_end_date(depot: TestClient, id: Str, day: Int) {
  terms = copy depot.send(Server.vans.show(id)).summary.terms
  moved = Terms { ..terms, end_date: march(day) }
  _ = depot.send(Server.hires.change_terms(id, Edit.of(terms, moved)))
}

// ## Readings

pub fn strike_latest_reading(depot: TestClient, id: Str) {
  depot.send(Server.readings.strike_latest(id, Seen.of(depot.send(Server.vans.show(id)).latest)))
}

pub fn handover_edit(client: TestClient, id: Str, miles: Miles) -> Edit<Handover> {
  seen = copy client.send(Server.vans.show(id)).handover
  Edit.of(seen, Handover { ..seen, miles })
}

pub fn correct_handover_to(client: TestClient, id: Str, miles: Miles) {
  _ = client.send(Server.readings.correct_handover(id, handover_edit(client, id, miles)))
}

pub fn basis_seen(depot: TestClient, id: Str) -> Seen<ChargeBasis> {
  detail = depot.send(Server.vans.show(id))
  Seen.of(ChargeBasis { terms: detail.summary.terms, start_miles: detail.handover.miles })
}

pub fn check_in(depot: TestClient, id: Str, miles: Miles, day: Int = 1) {
  depot.send(Server.returns.confirm(id, basis_seen(depot, id), miles, march(day)))
}

pub fn final_seen(client: TestClient, id: Str) -> Seen<FinalReading> {
  Seen.of(client.send(Server.vans.show(id)).final else panic("it has been confirmed"))
}

// ## Routes

pub fn route_of(client: TestClient, id: Str) -> Route? {
  client.send(Server.vans.show(id)).summary.current_route
}

pub fn change_route(client: TestClient, id: Str, route: Route) {
  _ = client.send(Server.vans.set_route(id, Edit.of(route_of(client, id), some(route))))
}

// The route is driven every day.
pub fn give_route(client: TestClient, id: Str, name: RouteName, daily_miles: DailyMiles) {
  change_route(client, id, Route { name, daily_miles, week: :every_day })
}

pub fn correct_miles(client: TestClient, id: Str, shown: VanDetail, daily_miles: DailyMiles) {
  route = Route {
    name: shown.summary.current_route?.name else "Coast",
    daily_miles,
    week: :every_day,
  }

  change = Edit.of(shown.summary.current_route, some(route))
  _ = client.send(Server.vans.correct_route(id, Seen.of(shown.summary.current_route_after), change))
}

pub fn retype_route(tab: BrowserTab, daily_miles: Str, meaning: Str) {
  tab.click("Set route")
  tab.type("Daily miles", daily_miles)
  tab.click(meaning)
  tab.click("Save route")
}

// ## Days off the road

pub fn book(client: TestClient, id: Str, first_day: Int, last_day: Int) {
  client.send(Server.bookings.add(id, march(first_day), march(last_day)))
}

pub fn cancel_booking(client: TestClient, id: Str, first_day: Int, last_day: Int) {
  seen = Seen.of(ListedBooking { first_day: march(first_day), last_day: march(last_day) })
  client.send(Server.bookings.cancel(id, seen))
}

// ## Swaps

pub fn own_fleet(client: TestClient) -> Fleet {
  :customer(fleet) = client.send(Server.home.show()) else panic("they're a customer")
  fleet
}

pub fn route_names(client: TestClient) -> List<Text> {
  own_fleet(client).vans.map(van => Text(van.current_route?.name else "none"))
}

pub fn suggested(client: TestClient) -> Suggestion {
  own_fleet(client).suggestion else panic("there's one")
}

pub fn adopt_suggestion(client: TestClient) {
  client.send(Server.swaps.adopt(Seen.of(suggested(client))))
}

// The id of their first running swap, and the totals that they'd be shown for ending it.
pub fn ending_seen(client: TestClient) -> (Text, Seen<Ending>) {
  fleet = own_fleet(client)
  (swap, before) = (fleet.running_swaps[0], fleet.totals.charge)
  (swap.id, Seen.of(Ending { before, after: before + swap.cost_of_ending }))
}

pub fn end_first_swap(client: TestClient) {
  (id, totals) = ending_seen(client)
  client.send(Server.running_swaps.end(id, totals))
}
