// These tests break each rule in `State.rules` on purpose. The mutations never do, so nothing else
// would notice if a rule were weakened or removed.
import ../share/route { march }
import ./odometer { reading }
import ./van { daily, read_at, sample_van }

// Its latest reading is 5,400.
fn bakery_van() -> Van { read_at(sample_van(daily(100)), 5, 5_400) }

fn spare_van(registration: Str) -> Van {
  var spare = sample_van(daily(0))
  spare.terms.registration = registration
  spare.terms.allowance = 9_000
  spare
}

// Ann works for the bakery, Flo for the florist, and Dee for the depot.
fn is_allowed(user_id: Str, van: Van = bakery_van(), make_edit: fn(edit State)) -> Bool {
  var before = State {}
  before.contacts.put("ann", "bakery")
  before.contacts.put("flo", "florist")
  before.put_van("van", "bakery", van)
  before.put_van("spare", "bakery", spare_van("SP1"))
  before.put_van("flowers", "florist", spare_van("SP2"))

  role = if user_id == "dee" { Role.staff } else { Role.member }
  var after = copy before, tx = saved_state.fake_tx(user_id, Moment.epoch(), role.rank())
  make_edit(edit after)
  saved_state.run_rules(before, after, edit tx)
  tx.broken_rule is none
}

fn may_save(user_id: Str, van: Van) -> Bool {
  is_allowed(user_id, db => db.put_van("van", "bakery", van))
}

test "only staff can set someone else's name" {
  expect is_allowed(each("ann", "dee"), db => db.names.put("ann", "Ann"))
  expect not is_allowed("flo", db => db.names.put("ann", "Ann"))
}

test "only the depot adds or renames a business" {
  bakery = Business { name: "Crust Bakery" }
  expect is_allowed("dee", db => db.businesses.put("bakery", bakery))
  expect not is_allowed("ann", db => db.businesses.put("bakery", bakery))
}

test "only the depot links someone to a business" {
  expect is_allowed("dee", db => db.contacts.put("flo", "bakery"))
  expect not is_allowed("flo", db => db.contacts.put("flo", "bakery"))
}

test "a van is changed only by its customer or the depot, and never moves to another" {
  expect may_save(each("ann", "dee"), read_at(bakery_van(), 6, 5_500))
  expect not may_save(each("flo", "mal", ""), read_at(bakery_van(), 6, 5_500))
  expect not is_allowed("dee", db => db.put_van("van", "florist", bakery_van()))
}

test "only the depot opens a hire, sets its terms or confirms its final reading" {
  var other = bakery_van()
  other.terms.registration = "XY34 ZZZ"
  for user_id in ["ann", "dee"] {
    is_depot = user_id == "dee"
    expect is_allowed(user_id, db => db.put_van("other", "bakery", other)) == is_depot
    expect is_allowed(user_id, sample_van(), db => db.vans.remove("van")) == is_depot
    expect may_save(user_id, other) == is_depot
    expect may_save(user_id, read_at(bakery_van(), 6, 5_500, :final)) == is_depot
  }
}

test "no reading is edited or lost, and only the depot strikes one out" {
  var edited = bakery_van(), dropped = bakery_van()
  edited.odometer = odometer.Odometer {
    readings: [reading(1, 5_000, :handover), reading(5, 5_100)],
  }

  dropped.odometer = sample_van().odometer
  expect not may_save(each("ann", "dee"), each(edited, dropped))
  expect not is_allowed("dee", db => db.vans.remove("van"))

  struck = Van { ..bakery_van(), odometer: bakery_van().odometer.with_latest_struck() }
  expect may_save("dee", struck) and not may_save("ann", struck)
  expect not is_allowed("dee", struck, db => db.vans.remove("van"))
}

test "only its customer sets a van's route" {
  rerouted = Van { ..bakery_van(), route: daily(5) }
  expect may_save("ann", rerouted) and not may_save("dee", rerouted)
}

test "a hire never changes once its final reading is confirmed" {
  closed = read_at(bakery_van(), 6, 5_500, :final)
  var dearer = copy closed
  dearer.terms.pence_per_mile = 99
  reopened = Van { ..closed, odometer: closed.odometer.with_latest_struck() }
  changed = each(dearer, reopened)
  expect not is_allowed("dee", closed, db => db.put_van("van", "bakery", changed))
}

// Records that the bakery's van swapped with another, and gives each of the two a route.
fn force_swap(edit db: State, other_id: Str, own_route: Route, other_route: Route) {
  first = SwappedVan { id: "van", registration: "A", new_route: own_route }
  second = SwappedVan { id: other_id, registration: "B", new_route: other_route }
  for party in [first, second] {
    row = db.vans.get(party.id) else panic("it's there")
    db.put_van(party.id, row.owner, inside(row).with_route(party.new_route, march(5)))
  }

  swap = AdoptedSwap { date: march(5), author_id: "ann", first, second, saving: 1 }
  db.swaps.put(("bakery", "swap"), Private("bakery", swap))
}

test "a swap changes both routes, and only of its customer's vans" {
  expect is_allowed("ann", db => force_swap(edit db, "spare", daily(0), daily(100)))
  expect not is_allowed("ann", db => force_swap(edit db, "spare", daily(0), daily(0)))
  expect not is_allowed("ann", db => force_swap(edit db, "spare", daily(1), daily(100)))
  expect not is_allowed(
    each("ann", "flo", "dee"),
    db => force_swap(edit db, "flowers", daily(0), daily(100)),
  )
}

test "a swap lowers its customer's projected charge" {
  within_allowance = sample_van(daily(10))
  expect not is_allowed(
    "ann",
    within_allowance,
    db => force_swap(edit db, "spare", daily(0), daily(10)),
  )
}
