// These tests break each rule in `State.rules` on purpose. The mutations never do, so nothing else
// would notice if a rule were weakened or removed.
import server/password_reset
import ../share/route { march }
import ../share/terms { Miles, Terms }
import ./days_off { off_on }
import ./odometer { Reading, ReadingKind, reading }
import ./van { PastRoute, Stint, daily, read_at, sample_van }

// Its latest reading is 5,400.
fn bakery_van() -> Van { read_at(sample_van(daily(100)), 5, 5_400) }

fn spare_van(registration: Str) -> Van {
  var spare = sample_van(daily(0))
  spare.terms.registration = registration
  spare.terms.allowance = 9_000
  spare
}

fn new_hire(registration: Str, day: Int = 5, miles: Miles = 5_500) -> Van {
  Van {
    terms: Terms { ..sample_van().terms, registration },
    odometer: odometer.Odometer { readings: [reading(day, miles, :handover)] },
    route_after: march(day),
  }
}

// Ann works for the bakery, Flo for the florist, and Dee for the depot, whose admin is Ada.
fn state_with(van: Van) -> State {
  var db = State {}
  db.contacts.put("ann", "bakery")
  db.contacts.put("flo", "florist")
  db.put_van("van", "bakery", van)
  db.put_van("spare", "bakery", spare_van("SP1"))
  db.put_van("third", "bakery", spare_van("SP3"))
  db.put_van("flowers", "florist", spare_van("SP2"))
  third = SwappedVan { id: "third", registration: "SP3", new_route: daily(0) }
  db.add_swap("earlier", "bakery", AdoptedSwap { ..honest_swap(), date: march(2), first: third })
  db
}

// It's 6 March.
fn tx_of(user_id: Str) -> saved_state.Tx {
  role = match user_id {
    "ada" => Role.admin
    "dee" => Role.staff
    else => Role.member
  }

  saved_state.fake_tx(user_id, march(6).start_of_day(), role.rank())
}

// The rules for vans refuse some bad swaps too, which would hide a gap in those for swaps.
type Rules = every_rule | swap_rules_alone

// Makes the edit in this transaction, and returns the first rule that's broken.
fn run_edit(
  take tx: saved_state.Tx,
  before: State,
  rules: Rules = :every_rule,
  make_edit: fn(edit State),
) -> Text? {
  var after = copy before
  make_edit(edit after)
  match rules {
    :every_rule => saved_state.run_rules(before, after, edit tx)
    :swap_rules_alone => {
      tx.skip_proof()
      swap_rules.keep_swaps_fair(before, after, edit tx)
    }
  }

  tx.broken_rule.map(error => Text(error.text()))
}

fn broken_rule(
  user_id: Str,
  before: State = state_with(bakery_van()),
  make_edit: fn(edit State),
) -> Text? {
  run_edit(tx_of(user_id), before, make_edit)
}

fn is_allowed(user_id: Str, van: Van = bakery_van(), make_edit: fn(edit State)) -> Bool {
  broken_rule(user_id, state_with(van), make_edit) is none
}

// The bakery's van, with a new reading that this user has entered.
fn read_by(author_id: Str, kind: ReadingKind = :routine, day: Int = 6) -> Van {
  var van = bakery_van()
  van.odometer =
    van.odometer.with_reading(Reading { ..reading(day, 5_500, kind), author_id }, march(day))
  van
}

// `van` takes the place of the bakery's.
fn broken_by_saving(user_id: Str, before: State, van: Van) -> Text? {
  broken_rule(user_id, before, db => db.put_van("van", "bakery", van))
}

fn may_save(user_id: Str, van: Van) -> Bool {
  broken_by_saving(user_id, state_with(bakery_van()), van) is none
}

test "only staff can set someone else's name" {
  expect is_allowed(each("ann", "dee"), db => db.names.put("ann", "Ann"))
  expect not is_allowed("flo", db => db.names.put("ann", "Ann"))
}

test "only the depot adds or renames a business" {
  bakery = Business { name: "Crust Bakery" }
  expect is_allowed("dee", db => db.businesses.put("bakery", bakery))
  expect not is_allowed("ann", db => db.businesses.put("bakery", bakery))
}

fn may_add_beside(saved: BusinessName, added: BusinessName) -> Bool {
  is_allowed("dee", db => {
    db.businesses.put("saved", Business { name: saved })
    db.businesses.put("added", Business { name: added })
  })
}

test "no kind of space or invisible character gives a business another's name" {
  expect may_add_beside(
    "Crust Bakery",
    each("Crusty Bakery", "Crust Bakery 2", "Cr\u{fb}st Bakery"),
  )
  expect not may_add_beside("Crust Bakery", each("CRUST BAKERY", "\u{ff23}rust Bakery"))

  kind = each("White_Space", "Default_Ignorable_Code_Point")
  ranges = unicode.property_ranges(kind) else panic("Unicode has that property")
  for range in ranges.chunks(2) {
    for code in range[0]..=range[1] {
      c = Char.of(u32(code)) else continue
      expect not may_add_beside("Crust Bakery", "{c}Crust {c}Bakery{c}")
    }
  }
}

test "only the depot links someone to a business" {
  expect is_allowed("dee", db => db.contacts.put("flo", "bakery"))
  expect not is_allowed("flo", db => db.contacts.put("flo", "bakery"))
}

test "staff aren't linked to a business, whether the link or the role comes first" {
  (role, was_linked) = (each(Role.all), each(true, false))
  var before = State {}, tx = tx_of("dee")
  id = new_account(edit tx, "bo", role)
  if was_linked { before.contacts.put(id, "bakery") }

  broken = run_edit(tx, before, db => db.contacts.put(id, "bakery"))
  if role == :member {
    expect broken is none
  } else if was_linked {
    expect broken == "someone who is made staff loses their link"
  } else {
    expect broken == "staff aren't linked to a business"
  }
}

fn new_account(edit tx: saved_state.Tx, name: Str, role: Role) -> Text {
  id = copy members.add_account(edit tx, "{name}@example.com", members.no_password(), database).id
  members.set_role(edit tx, id, role.rank(), members.allowed_by_app(), database)
  id
}

test "no invitation outlasts its sender's being disabled or demoted" {
  (role, is_disabled) = (each(Role.all), each(true, false))
  var db = State {}, tx = tx_of("ada")
  id = new_account(edit tx, "sam", role)
  if is_disabled {
    members.disable(edit tx, id, members.allowed_by_app(), database)
  }

  db.inviters.put("gus", Inviter { id, rank: Role.staff.rank() })

  broken = run_edit(tx, db, _ => {})
  if is_disabled or role == :member {
    expect broken == "no invitation outlasts its sender's being disabled or demoted"
  } else {
    expect broken is none
  }
}

const names_its_sender = "an invitation names its sender until it's accepted or withdrawn"

test "an invitation isn't saved as someone else's, or with a rank that its sender doesn't have" {
  (id, role) = each(("ada", Role.staff), ("dee", Role.member))
  expect broken_rule("dee", db => db.inviters.put("gus", Inviter { id, rank: role.rank() }))
    == names_its_sender
}

test "an invitation's sender isn't forgotten while it can still be accepted" {
  is_withdrawn = each(true, false)
  var before = State {}, tx = tx_of("dee")
  id = copy password_reset.invite(edit tx, "gus@example.com", members.allowed_by_app(), database).id
  before.inviters.put(id, Inviter { id: "dee", rank: Role.staff.rank() })
  if is_withdrawn {
    members.withdraw_invitation(edit tx, id, members.allowed_by_app(), database)
  }

  expect run_edit(tx, before, db => db.inviters.remove(id))
    == if is_withdrawn { none } else { some(names_its_sender) }
}

test "a van is changed only by its customer or the depot, and never moves to another" {
  for user_id in ["ann", "dee"] { expect may_save(user_id, read_by(user_id)) }
  for user_id in ["flo", "mal", ""] { expect not may_save(user_id, read_by(user_id)) }
  expect not is_allowed("dee", db => db.put_van("van", "florist", bakery_van()))
}

test "only the depot opens a hire, sets its terms or confirms its final reading" {
  var other = bakery_van()
  other.terms.registration = "XY34 ZZZ"
  for user_id in ["ann", "dee"] {
    is_depot = user_id == "dee"
    expect is_allowed(user_id, db => db.put_van("other", "bakery", new_hire("XY34 ZZZ")))
      == is_depot
    expect is_allowed(user_id, sample_van(), db => db.vans.remove("van")) == is_depot
    expect may_save(user_id, other) == is_depot
    expect may_save(user_id, read_by(user_id, :final)) == is_depot
  }
}

test "no reading is edited or lost, and only the depot strikes one out" {
  var edited = bakery_van(), dropped = bakery_van()
  edited.odometer = odometer.Odometer {
    readings: [reading(1, 5_000, :handover), reading(5, 5_100)],
  }

  dropped.odometer = sample_van().odometer
  expect not may_save(each("ann", "dee"), each(edited, dropped))
  expect not is_allowed("dee", db => db.vans.remove("van"))

  struck = Van { ..bakery_van(), odometer: bakery_van().odometer.with_latest_struck() }
  expect may_save("dee", struck) and not may_save("ann", struck)
  expect not is_allowed("dee", struck, db => db.vans.remove("van"))
}

test "a reading that's been struck out is never edited or lost" {
  van = Van { ..bakery_van(), odometer: read_by("ann").odometer.with_latest_struck() }
  twice = van.odometer.with_latest_struck()
  expect is_allowed("dee", van, db => db.put_van("van", "bakery", Van { ..van, odometer: twice }))

  (first, second, forged) = (twice.struck[0], twice.struck[1], reading(5, 5_001))
  tampered = each(
    odometer.Odometer { ..van.odometer, struck: [] },
    odometer.Odometer { ..twice, struck: [second] },
    odometer.Odometer { ..twice, struck: [first, forged] },
  )

  expect not is_allowed("dee", van, db => db.put_van("van", "bakery", Van {
    ..van,
    odometer: tampered,
  }))
}

fn corrected(van: Van, miles: Miles, author_id: Str = "dee") -> Van {
  Van { ..van, odometer: van.odometer.with_handover_at(miles, author_id) }
}

test "only the depot corrects a handover, which keeps its date and its old figure" {
  mended = corrected(bakery_van(), 5_100)
  expect may_save("dee", mended) and not may_save("ann", corrected(bakery_van(), 5_100, "ann"))

  (handover, latest) = (mended.odometer.first(), mended.odometer.latest())
  tampered = each(
    odometer.Odometer { ..mended.odometer, struck: [] },
    odometer.Odometer { ..mended.odometer, struck: [reading(1, 5_001, :handover)] },
    odometer.Odometer { ..mended.odometer, readings: [handover] },
    odometer.Odometer {
      ..mended.odometer,
      readings: [Reading { ..handover, date: march(2) }, latest],
    },
    corrected(bakery_van(), 5_100, "ann").odometer,
    corrected(bakery_van(), 5_000).odometer,
  )

  expect not may_save("dee", Van { ..mended, odometer: tampered })
}

test "a correction doesn't stop a hire from being removed" {
  expect is_allowed("dee", corrected(sample_van(), 5_100), db => db.vans.remove("van"))
}

test "only its customer sets a van's route" {
  rerouted = bakery_van().with_route(daily(5), march(6))
  expect may_save("ann", rerouted) and not may_save("dee", rerouted)
}

fn reopened(van: Van) -> Van { Van { ..van, odometer: van.odometer.with_latest_struck() } }

test "a confirmed hire changes only when an admin strikes out its final reading" {
  closed = read_at(bakery_van(), 6, 5_500, :final)
  var dearer = copy closed
  dearer.terms.pence_per_mile = 99
  for user_id in ["ann", "dee", "ada"] {
    expect is_allowed(user_id, closed, db => db.put_van("van", "bakery", reopened(closed)))
      == (user_id == "ada")
    mended = corrected(closed, 5_100, user_id)
    for changed in [dearer, mended, reopened(dearer), bakery_van(), reopened(reopened(closed))] {
      expect not is_allowed(user_id, closed, db => db.put_van("van", "bakery", changed))
    }

    expect not is_allowed(user_id, closed, db => db.vans.remove("van"))
  }
}

test "a hire begins with its handover reading, and no route" {
  plain = new_hire("XY34 ZZZ")
  expect is_allowed("dee", db => db.put_van("other", "bakery", new_hire("XY34 ZZZ", day: 6)))

  past = PastRoute { route: daily(5), after: march(5), through: march(6) }
  odd = each(
    new_hire("XY34 ZZZ", day: 7),
    read_at(plain, 6, 9_000),
    corrected(plain, 5_600),
    Van { ..plain, odometer: odometer.Odometer { readings: [reading(5, 5_500, :final)] } },
    Van { ..plain, route: daily(5) },
    Van { ..plain, past_routes: [past] },
    Van { ..plain, route_after: march(6) },
    Van { ..plain, days_off: off_on([(8, 10)]) },
    Van { ..plain, stints: [Stint { swap_id: "swap", partner_id: "van", last_day: march(6) }] },
  )

  expect broken_rule("dee", db => db.put_van("other", "bakery", odd))
    == "a hire begins with its handover reading, and no route"
}

test "a reading names its author, and isn't dated in the future" {
  expect not may_save("ann", each(read_by("dee"), read_by("ann", day: 7)))
}

const route_dates = "a route changes from tomorrow, or is corrected from its first day"

test "a change of route starts tomorrow, and the earlier ones are kept" {
  misdated = each(
    bakery_van().with_route(daily(5), march(5)),
    bakery_van().with_route(daily(5), march(7)),
    Van { ..bakery_van(), route: daily(5), route_after: march(6) },
    Van { ..bakery_van(), route: none },
  )

  expect broken_rule("ann", db => db.put_van("van", "bakery", misdated)) == route_dates
}

test "only its customer corrects a route, which keeps its first day and the earlier routes" {
  van = bakery_van().with_route(daily(50), march(3))
  mended = van.with_own_route_corrected(daily(5))
  for user_id in ["ann", "dee", "flo"] {
    expect is_allowed(user_id, van, db => db.put_van("van", "bakery", mended)) == (user_id == "ann")
  }

  rewritten = each(Van { ..mended, past_routes: [] }, Van { ..mended, route_after: march(2) })
  expect broken_by_saving("ann", state_with(van), rewritten) == route_dates
}

// ## Days off the road

const own_days_off = "only its customer changes a van's days off, and none up to today"

fn booked(bookings: [(Int, Int)]) -> Van { Van { ..bakery_van(), days_off: off_on(bookings) } }

test "only its customer books or cancels a van's days off" {
  (was, now) = (booked([(5, 8)]), booked(each([(5, 8), (9, 9)], [(5, 6)])))
  expect broken_by_saving("ann", state_with(was), now) is none
  expect broken_by_saving(each("dee", "ada"), state_with(was), now) == own_days_off
  expect broken_by_saving("flo", state_with(was), now) is not none
}

test "no day up to today is booked or freed" {
  expect broken_by_saving("ann", state_with(booked([])), booked([(7, 7)])) is none
  expect broken_by_saving("ann", state_with(booked([(7, 7)])), booked([])) is none

  (one, other) = (
    booked([(2, 2), (5, 8)]),
    booked(each([(2, 2)], [(5, 8)], [(2, 2), (5, 5)], [(2, 2), (6, 8)], [(2, 3), (5, 8)])),
  )

  expect broken_by_saving("ann", state_with(one), other) == own_days_off
  expect broken_by_saving("ann", state_with(other), one) == own_days_off
  expect broken_by_saving("ann", state_with(booked([])), booked([(6, 7)])) == own_days_off
}

test "a booking isn't lost along with a change of route or a reading" {
  now = each(bakery_van().with_route(daily(5), march(6)), read_by("ann"))
  expect broken_by_saving("ann", state_with(booked([(8, 10)])), now) == own_days_off
}

// ## One van's hires

const in_turn = "a van's next hire starts where its last one ended, or later"

test "a van's next hire starts no lower and no earlier than its last one ended" {
  ended = read_at(bakery_van(), 5, 5_500, :final)
  expect is_allowed("dee", ended, db => db.put_van("next", "florist", new_hire("ab12cde")))

  next = each(new_hire("ab12cde", miles: 5_499), new_hire("ab12cde", day: 4))
  expect broken_rule("dee", state_with(ended), db => db.put_van("next", "florist", next)) == in_turn
}

test "a van isn't hired out again until its final reading is confirmed" {
  still_open = read_at(bakery_van(), 5, 5_500, each(:routine, :hand_back))
  next = new_hire(each("AB12 CDE", "AB12\u{a0}CDE"))
  expect broken_rule("dee", state_with(still_open), db => db.put_van("next", "florist", next))
    == in_turn
}

// The bakery has `van`, and the florist has `other`.
fn state_with_both(van: Van, other_id: Str, other: Van) -> State {
  var db = state_with(van)
  db.put_van(other_id, "florist", other)
  db
}

test "a handover isn't corrected to below the van's last final reading" {
  (ended, next) = (read_at(bakery_van(), 5, 5_450, :final), new_hire("ab12cde"))
  before = state_with_both(next, "ended", ended)
  expect broken_by_saving("ada", before, corrected(next, 5_450, "ada")) is none
  expect broken_by_saving("ada", before, corrected(next, 5_449, "ada"))
    == "a handover isn't corrected to below the van's last final reading"
}

fn may_reopen(ended: Van, other_id: Str, other: Van) -> Bool {
  before = state_with_both(ended, other_id, other)
  broken = broken_by_saving("ada", before, reopened(ended)) else return true
  expect broken == "a confirmed hire never changes while its van has a later one"
  false
}

test "a confirmed hire never changes while its van has a later one" {
  (ended, other_id) = (read_at(bakery_van(), 5, 5_500, :final), each("a", "z"))
  next = new_hire("ab12cde")
  next_ended = read_at(next, each(5, 6), each(5_500, 5_600), :final)
  expect not may_reopen(ended, other_id, next) and not may_reopen(ended, other_id, next_ended)
  expect may_reopen(next_ended, other_id, ended)
  expect may_reopen(ended, other_id, new_hire("XY34 ZZZ"))
}

test "of two hires with just the same readings, the one that was entered last is the later" {
  unused = read_at(new_hire("AB12 CDE"), 5, 5_500, :final)
  expect may_reopen(unused, "a", unused) and not may_reopen(unused, "z", unused)
}

// The spare van was handed over on 1 March, with 5,000 on the clock.
test "changing a registration doesn't take a van's odometer backward" {
  renamed = spare_van("AB12 CDE")
  for (miles, expected) in [(5_000, none), (5_001, some(Text(in_turn)))] {
    ended = read_at(sample_van(), 1, miles, :final)
    expect broken_rule("dee", state_with(ended), db => db.put_van("spare", "bakery", renamed))
      == expected
  }
}

test "no hire is given a registration that could pass for another" {
  cyrillic = "\u{410}B12 CDE"
  expect not is_allowed("dee", db => db.put_van("next", "bakery", new_hire(cyrillic)))
  expect not is_allowed("dee", db => db.put_van("spare", "bakery", spare_van(cyrillic)))

  // This is still SP1 to the index, but it's drawn as 1PS.
  expect not is_allowed("dee", db => db.put_van("spare", "bakery", spare_van("\u{202e}SP1")))

  // One that was saved before this rule can still be read, and handed back.
  older = spare_van(cyrillic)
  expect is_allowed(
    "ann",
    older,
    db => db.put_van("van", "bakery", read_at(older, 6, 5_500, :hand_back)),
  )
}

// ## Swaps

const trades_routes = "a swap trades the routes of two of its customer's vans, and its record stays"
const saves_money = "a swap lowers the projected charge by its recorded saving"

// The bakery's van was heading for 400 + 26 * 100 miles, which is 1,000 over at 10p each. Ten days
// on the spare's route of 0 miles clear that.
fn honest_swap() -> AdoptedSwap {
  AdoptedSwap {
    date: march(6),
    author_id: "ann",
    first: SwappedVan { id: "van", registration: "AB12 CDE", new_route: daily(0) },
    second: SwappedVan { id: "spare", registration: "SP1", new_route: daily(100) },
    saving: 10_000,
    last_day: march(16),
  }
}

fn edit_van(edit db: State, id: Str, change: fn(Van) -> Van) {
  row = db.vans.get(id) else panic("it's there")
  db.put_van(id, row.owner, change(inside(row)))
}

fn record(edit db: State, swap: AdoptedSwap, listed_under: Str = "bakery") {
  db.swaps.put((listed_under, "swap"), Private("bakery", swap))
}

fn give_routes(edit db: State, swap: AdoptedSwap, day: Date = march(6)) {
  for (taker, giver) in [(swap.first, swap.second), (swap.second, swap.first)] {
    stint = Stint { swap_id: "swap", partner_id: giver.id, last_day: swap.last_day else march(16) }
    edit_van(edit db, taker.id, van => van.with_swap(stint, taker.new_route, day))
  }
}

fn force_swap(edit db: State, swap: AdoptedSwap, day: Date = march(6)) {
  give_routes(edit db, swap, day)
  record(edit db, swap)
}

test "a swap changes both routes, and only of its customer's vans" {
  expect is_allowed("ann", db => force_swap(edit db, honest_swap()))

  var one_sided = honest_swap(), made_up = honest_swap(), foreign = honest_swap()
  one_sided.second.new_route = daily(0)
  made_up.first.new_route = daily(1)
  foreign.second = SwappedVan { id: "flowers", registration: "SP2", new_route: daily(100) }
  for swap in [one_sided, made_up] {
    expect broken_rule("ann", db => force_swap(edit db, swap)) == trades_routes
  }

  expect not is_allowed(each("ann", "flo", "dee"), db => force_swap(edit db, foreign))
  expect broken_rule("ann", db => record(edit db, honest_swap())) == trades_routes
}

// Its routes change on the day that its record gives.
fn broken_by_adopting(user_id: Str, swap: AdoptedSwap) -> Text? {
  before = state_with(bakery_van())
  run_edit(tx_of(user_id), before, :swap_rules_alone, db => force_swap(edit db, swap, swap.date))
}

test "the rules for swaps don't rely on those for vans" {
  expect broken_by_adopting("ann", honest_swap()) is none
  expect broken_by_adopting("flo", AdoptedSwap { ..honest_swap(), author_id: "flo" })
    == trades_routes

  flowers = SwappedVan { id: "flowers", registration: "SP2", new_route: daily(100) }
  expect broken_by_adopting("ann", AdoptedSwap { ..honest_swap(), second: flowers })
    == trades_routes

  itself = SwappedVan { id: "van", registration: "AB12 CDE", new_route: daily(100) }
  expect broken_by_adopting("ann", AdoptedSwap { ..honest_swap(), first: itself, second: itself })
    == trades_routes
  expect broken_by_adopting("ann", AdoptedSwap { ..honest_swap(), date: march(each(5, 7)) })
    == "a swap is recorded under its customer, its day and its author"
}

test "a swap doesn't pass as a correction of the days that have gone" {
  broken = broken_rule("ann", db => {
    for swapped in [honest_swap().first, honest_swap().second] {
      edit_van(edit db, swapped.id, van => van.with_own_route_corrected(swapped.new_route))
    }

    record(edit db, honest_swap())
  })

  expect broken == trades_routes
}

test "a swap changes nothing about its vans but their routes" {
  broken = broken_rule("ann", db => {
    force_swap(edit db, honest_swap())
    edit_van(edit db, "van", van => read_at(van, 6, 5_500))
  })

  expect broken == trades_routes
}

test "a swap's record is never edited or removed" {
  user_id = each("ann", "dee")
  expect not is_allowed(user_id, db => db.swaps.remove(("bakery", "earlier")))
  expect not is_allowed(user_id, db => {
    give_routes(edit db, honest_swap())
    db.swaps.put(("bakery", "earlier"), Private("bakery", honest_swap()))
  })
}

test "a hire that has been in a swap isn't removed" {
  id = each("third", "spare")
  expect broken_rule("dee", db => db.vans.remove(id))
    == "a hire that has been in a swap isn't removed"
  expect is_allowed("dee", db => db.vans.remove("flowers"))
}

test "a van that's handed back or due back isn't swapped" {
  var due = bakery_van()
  due.terms.end_date = march(6)
  van = each(due, read_at(bakery_van(), 6, 5_500, :hand_back))
  expect broken_rule("ann", state_with(van), db => force_swap(edit db, honest_swap()))
    == trades_routes
}

test "a swap has a last day, from tomorrow to the earlier end date" {
  expect broken_by_adopting("ann", AdoptedSwap { ..honest_swap(), last_day: march(31) }) is none
  last_day: Date? = each(none, some(march(6)), some(march(32)))
  expect broken_by_adopting("ann", AdoptedSwap { ..honest_swap(), last_day }) == trades_routes
}

test "a swap's record has the routes and the vans that were really swapped" {
  var wrong_route = honest_swap(), wrong_plate = honest_swap()
  wrong_route.second.new_route.name = "Coast"
  wrong_plate.first.registration = "SP1"
  swap = each(wrong_route, wrong_plate)
  broken = broken_rule("ann", db => {
    give_routes(edit db, honest_swap())
    record(edit db, swap)
  })

  expect broken == trades_routes
}

test "a swap is recorded under its customer, its day and its author" {
  expect not is_allowed("ann", db => force_swap(edit db, AdoptedSwap {
    ..honest_swap(),
    date: march(each(5, 7)),
  }))

  expect not is_allowed("ann", db => force_swap(edit db, AdoptedSwap {
    ..honest_swap(),
    author_id: "flo",
  }))

  expect not is_allowed("ann", db => {
    give_routes(edit db, honest_swap())
    record(edit db, honest_swap(), listed_under: "florist")
  })
}

test "a swap lowers its customer's projected charge, by just what its record says" {
  misstated = AdoptedSwap { ..honest_swap(), saving: each(1, 9_999, 10_001) }
  expect broken_rule("ann", db => force_swap(edit db, misstated)) == saves_money

  var pointless = AdoptedSwap { ..honest_swap(), saving: each(0, 1) }
  pointless.second.new_route = daily(10)
  within_allowance = sample_van(daily(10))
  expect broken_rule("ann", state_with(within_allowance), db => force_swap(edit db, pointless))
    == saves_money
}

// The other rules leave two ways to lose miles: a clock that has been put back, and days off.
test "a swap moves miles, and never loses any" {
  read_tomorrow = read_at(bakery_van(), 7, 5_600)
  swap = AdoptedSwap { ..honest_swap(), saving: 9_000 }
  expect broken_rule(
    "ann",
    state_with(each(read_tomorrow, booked([(7, 7)]))),
    db => force_swap(edit db, swap),
  ) == "a swap moves miles, and never loses any"
}

test "a swap changes no other van" {
  broken = broken_rule("ann", db => {
    force_swap(edit db, honest_swap())
    edit_van(edit db, "third", van => van.with_route(daily(900), march(6)))
  })

  expect broken == "a swap changes no other van"
}

// ## Running swaps

const in_step = "both vans of a swap get their routes back, on the same day"

const cut_short =
  "a swap begins with its record, and is only cut short by its customer or a van's going back"

// The bakery's van and its spare are swapped through 16 March.
fn state_in_swap() -> State {
  var db = state_with(bakery_van())
  force_swap(edit db, honest_swap())
  db
}

fn move_last_day(edit db: State, ids: [Str], day: Int) {
  for id in ids {
    edit_van(edit db, id, van => van.with_swap_cut_short(march(6), march(day)))
  }
}

fn move_end_date(edit db: State, day: Int) {
  edit_van(edit db, "spare", van => Van {
    ..van,
    terms: Terms { ..van.terms, end_date: march(day) },
  })
}

test "both vans get their routes back on the same day" {
  expect broken_rule("ann", state_in_swap(), db => move_last_day(edit db, ["van", "spare"], 6))
    is none
  id = each("van", "spare")
  expect broken_rule("ann", state_in_swap(), db => move_last_day(edit db, [id], 6)) == in_step
}

test "a route that's altered in a swap returns to its own van as altered" {
  (alters_taken, alters_returned) = (each(true, false), each(true, false))
  broken = broken_rule("ann", state_in_swap(), db => {
    if alters_taken {
      edit_van(edit db, "spare", van => van.with_current_corrected(daily(120), march(6)))
    }

    if alters_returned {
      edit_van(edit db, "van", van => van.with_own_route_corrected(daily(120)))
    }
  })

  expect broken == if alters_taken == alters_returned { none } else { some(Text(in_step)) }
}

test "a swap doesn't outlast either van" {
  expect broken_rule("dee", state_in_swap(), db => move_end_date(edit db, 16)) is none
  expect broken_rule("dee", state_in_swap(), db => move_end_date(edit db, 15)) == in_step
  handed_back = read_by("ann", :hand_back).odometer
  expect broken_rule("ann", state_in_swap(), db => edit_van(edit db, "van", van => Van {
    ..van,
    odometer: handed_back,
  })) == in_step
}

test "the depot cuts a swap short only to a new end date, or to today if that has passed" {
  (end_date, last_day) = (each(3, 10, 31), each(5, 6, 9, 10, 17))
  broken = broken_rule("dee", state_in_swap(), db => {
    move_end_date(edit db, end_date)
    move_last_day(edit db, ["van", "spare"], last_day)
  })

  expect (broken is none) == ((end_date, last_day) is (3, 6) | (10, 10))
}

test "a customer ends a swap today, and on no other day" {
  expect broken_rule(
    "ann",
    state_in_swap(),
    db => move_last_day(edit db, ["van", "spare"], each(7, 17)),
  ) == cut_short
  expect broken_rule(
    each("ann", "flo"),
    state_in_swap(),
    db => move_last_day(edit db, ["van", "spare"], 5),
  ) is not none
}

test "a swap doesn't begin without its record, or lose its swap back" {
  expect broken_rule("ann", db => give_routes(edit db, honest_swap())) == cut_short
  for_good = broken_rule("ann", state_in_swap(), db => {
    for id in ["van", "spare"] {
      edit_van(edit db, id, van => van.without_swap_back(march(6)))
    }
  })

  expect for_good == cut_short
}

test "no van is in two running swaps" {
  second = AdoptedSwap {
    ..honest_swap(),
    second: SwappedVan { id: "third", registration: "SP3", new_route: daily(100) },
  }

  var before = state_with(bakery_van())
  give_routes(edit before, honest_swap())
  expect run_edit(tx_of("ann"), before, :swap_rules_alone, db => force_swap(edit db, second))
    == trades_routes
}
