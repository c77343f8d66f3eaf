// A typing mistake that's put right on the page has to leave the hire as though it had been typed
// right. So each test draws a history for two vans, mistypes a figure for one, and compares them.
import random { Rng }
import test_tabs
import server/scenarios { TestClient, wait }
import ../share/route { Route, march }
import ../share/terms { Miles, Terms }
import ./actions { change_route, check_in, give_route, terms_for }
import ./bakery { bakery }
import ./hires
import ./histories { draw_route }
import ./main { play }
import ./odometer { Reading, reading }
import ./readings
import ./vans

with scenarios, test_tabs

data Twins { depot: TestClient, ann: TestClient, right: Text, wrong: Text }

// Both went out 20 days ago, with 5,000 on the clock and on the same terms.
fn twins(edit rng: Rng, wrong_miles: Miles = 5_000) -> Twins {
  crust = bakery()
  terms = terms_for("R1", rng.below(8) * 500, end_day: rng.below(30) - 5)
  right = crust.depot.send(Server.hires.open(crust.business_id, march(-19), 5_000, terms))
  wrong = crust.depot.send(Server.hires.open(crust.business_id, march(-19), wrong_miles, Terms {
    ..terms,
    registration: "W1",
  }))

  Twins { depot: crust.depot, ann: crust.ann, right, wrong }
}

// Gives both a route and up to three readings, from 5,000 to 8,000, which may hand them back.
fn Twins.drive(self, edit rng: Rng) {
  var entered = List<Reading>(), miles = 5_000
  for week in 0..rng.below(4) {
    miles += rng.below(3) * 500
    entered.push(
      reading(week * 7 - 19, miles, if rng.below(3) == 0 { :hand_back } else { :routine })
    )
  }

  daily_miles = rng.below(200)
  for id in [@right, @wrong] {
    give_route(@ann, id, "Round", daily_miles)
    for it in entered {
      @ann.send(Server.readings.add(id, it.miles, it.date, it.kind == :hand_back))
    }
  }
}

// The customer and the depot are each sent the same figures for both.
fn Twins.expect_alike(self) {
  for client in [@ann, @depot] {
    right = client.send(Server.vans.show(@right))
    var wrong = client.send(Server.vans.show(@wrong))
    wrong.summary.id = right.summary.id
    wrong.summary.terms.registration = right.summary.terms.registration
    expect wrong.summary == right.summary and wrong.course == right.course
    expect wrong.start_date == right.start_date and wrong.may.manage == right.may.manage
  }
}

fn Twins.struck_out(self) -> List<Int> {
  @ann.send(Server.readings.list(@wrong)).filter(it => it.is_struck).map(it => Int(it.miles))
}

test "striking out a final reading leaves a hire as it was before" (seed: u32) {
  set_time_limit(2m)
  play(() => {
    var rng = random.new(seed)
    pair = twins(edit rng)
    pair.drive(edit rng)
    typo = 8_000 + rng.below(90_000)
    check_in(pair.depot, pair.wrong, typo, day: 1 - rng.below(5))

    office = pair.depot.open_tab("/vans/{pair.wrong}")
    office.click("Strike out the final reading")
    office.click("Strike out")
    pair.expect_alike()

    for id in [pair.right, pair.wrong] { check_in(pair.depot, id, 8_000) }
    pair.expect_alike()
    expect pair.struck_out() == [typo]
  })
}

test "correcting a handover leaves a hire as though it had been typed right" (seed: u32) {
  set_time_limit(2m)
  play(() => {
    var rng = random.new(seed)
    typo = if rng.below(3) == 0 { 5_001 + rng.below(90_000) } else { rng.below(5_000) }
    pair = twins(edit rng, wrong_miles: typo)

    // One that's too high is noticed at the first reading, which it refuses.
    if typo < 5_000 { pair.drive(edit rng) }
    office = pair.depot.open_tab("/vans/{pair.wrong}")
    office.click("Correct the handover")
    office.type("Odometer at handover", "5000")
    office.click("Save correction")
    if typo > 5_000 { pair.drive(edit rng) }
    pair.expect_alike()

    for id in [pair.right, pair.wrong] { check_in(pair.depot, id, 8_000) }
    pair.expect_alike()
    expect pair.struck_out() == [typo]
  })
}

test "correcting a route leaves a hire as though it had been typed right" (seed: u32) {
  set_time_limit(2m)
  play(() => {
    var rng = random.new(seed)
    pair = twins(edit rng)
    if rng.below(3) > 0 { pair.drive(edit rng) }
    wait(24h * rng.below(3))
    meant = Route { ..draw_route(edit rng), name: "Coast" }
    change_route(pair.ann, pair.right, meant)
    change_route(pair.ann, pair.wrong, Route { ..draw_route(edit rng), name: "Cost" })

    wait(24h * rng.below(4))
    tab = pair.ann.open_tab("/vans/{pair.wrong}")
    tab.click("Set route")
    tab.type("Route name", meant.name)
    tab.type("Daily miles", "{meant.daily_miles}")
    tab.type("Days", meant.week.label)
    tab.click("A correction")
    tab.click("Save route")
    pair.expect_alike()
  })
}
