// The notices when a swap ends, and the warning on a form that would cut one short.
import calls { Edit }
import random { Rng }
import test_tabs { BrowserTab, css }
import server/scenarios { TestClient, becomes_true, wait }
import ../share/route { march }
import ./actions {
  adopt_suggestion, book, check_in, customer, end_first_swap, move_end_date, own_fleet,
  strike_latest_reading, terms_for,
}
import ./bakery { Bakery, bakery_in_swap, bakery_with_two_vans, coast, hills, spare }
import ./hires
import ./main { play }
import ./readings
import ./vans

with scenarios, test_tabs

// ## Swapping back

test "the notice to swap back gives no route to a van that won't be there" {
  play(() => {
    (crust, is_due) = (bakery_in_swap(today: 6), each(true, false))
    bb22 = crust.van_id("BB22")
    if is_due {
      move_end_date(crust.depot, bb22, 6)
    } else {
      crust.ann.send(Server.readings.add(bb22, 5_500, march(6), is_hand_back: true))
    }

    state = if is_due { "is due back at" } else { "has gone back to" }
    expect crust.ann.open_tab("/")
      .is_visible("Swap back tomorrow. AA11 drives Coast. BB22 {state} the depot.")
  })
}

test "the notice to swap back says if a van is off the road tomorrow" {
  play(() => {
    var crust = bakery_in_swap(today: 1)
    (aa11, bb22) = (crust.van_id("AA11"), crust.van_id("BB22"))
    book(crust.ann, aa11, each(14, 15), 15)
    book(crust.ann, bb22, 14, 14)
    book(crust.ann, bb22, 16, 16)
    crust.go_to(14)
    expect crust.ann.open_tab("/")
      .is_visible("Swap back tomorrow. AA11 is off the road, but has Coast. BB22 drives Town.")
  })
}

// ## Cutting a swap short

fn warnings(tab: BrowserTab) -> List<Text> { tab.texts(css("dialog .alert.warning")) }

fn warning(partner: Str, day: Int) -> Text {
  "Saving this cuts a swap short. This van's swap with {partner} will end on {day} Mar 2027."
}

fn notices(client: TestClient, address: Str = "/") -> List<Text> {
  tab = client.open_tab(address)
  shown = tab.texts(css(".alert", showing: "cut short"))
  tab.close()
  shown
}

fn notice(day: Int, promised: Int = 14, vans: Str = "AA11 and BB22") -> Text {
  "The swap of {vans} was cut short: its last day is {day} Mar 2027, not {promised} Mar 2027. "
    + "They have their own routes back from {day + 1} Mar 2027."
}

const has_gone_back = "The van has gone back to the depot"

test "the form for a check-in says that it ends the swap, and the customer is told for a week" {
  play(() => {
    var crust = bakery_in_swap(today: 3)
    aa11 = crust.van_id("AA11")
    wait(9h)
    office = crust.depot.open_tab("/vans/{aa11}")
    office.click("Check in")
    expect warnings(office) == [warning("BB22", 3)]
    office.type("Final reading", "5040")
    office.click("Confirm final reading")
    office.close()
    expect crust.miles() == [40, 760]

    wait(13h)
    crust.today = 4
    expect notices(crust.ann) == [notice(3)] and notices(customer("flo", "Petal").0) == []
    for day in [4, 10, 11] {
      crust.go_to(day)
      expect notices(crust.ann) == if day < 11 { [notice(3)] } else { [] }
    }
  })
}

test "the form for a reading warns only while it's ticked as a hand-back" {
  play(() => {
    crust = bakery_in_swap(today: 3)
    aa11 = crust.van_id("AA11")
    (client, address, button) = each(
      (copy crust.ann, "/", "Add a reading for AA11"),
      (copy crust.ann, "/vans/{aa11}", "Add a reading"),
      (copy crust.depot, "/customers/{crust.business_id}", "Add a reading for AA11"),
    )
    tab = client.open_tab(address)
    tab.click(button)
    expect warnings(tab) == []
    tab.click(has_gone_back)
    expect warnings(tab) == [warning("BB22", 3)]
    tab.click(has_gone_back)
    expect warnings(tab) == []
  })
}

test "the form for terms warns of an end date that's too soon, and putting it back mends nothing" {
  play(() => {
    var crust = bakery_in_swap(today: 1)
    bb22 = crust.van_id("BB22")
    office = crust.depot.open_tab("/vans/{bb22}")
    office.click("Change terms")
    for day in [20, 14, 6] {
      office.type("End date", "{march(day)}")
      expect warnings(office) == if day == 6 { [warning("AA11", 6)] } else { [] }
    }

    office.click("Save terms")
    office.close()
    move_end_date(crust.depot, bb22, 31)
    expect own_fleet(crust.ann).vans.map(van => (van.projected_miles, van.charge))
      == [(2_600, 6_000), (1_000, 0)]

    is_swapped_again = each(false, true)
    for day in [1, 6, 13, 14] {
      crust.go_to(day)
      if day == 6 and is_swapped_again {
        expect notices(crust.ann) == [notice(6)]
        adopt_suggestion(crust.ann)
      }

      is_over = day == 14 or (day >= 6 and is_swapped_again)
      expect notices(crust.ann) == if is_over { [] } else { [notice(6)] }
    }
  })
}

test "a swap that's left alone, or whose van goes back on its last day, isn't cut short" {
  play(() => {
    var crust = bakery_in_swap(today: 1)
    aa11 = crust.van_id("AA11")
    for day in [1, 13, 14] {
      crust.go_to(day)
      expect notices(crust.ann) == []
    }

    home = crust.ann.open_tab("/")
    expect home.is_visible("Swap back tomorrow. AA11 drives Coast. BB22 drives Town.")
    home.close()
    if each(false, true) {
      office = crust.depot.open_tab("/vans/{aa11}")
      office.click("Check in")
      expect warnings(office) == []
      office.type("Final reading", "5260")
      office.click("Confirm final reading")
      office.close()
    }

    for day in [14, 15, 21] {
      crust.go_to(day)
      expect notices(crust.ann) == []
    }
  })
}

test "a strike-out that leaves a van handed back brings the notice too" {
  play(() => {
    crust = bakery_with_two_vans()
    bb22 = crust.van_id("BB22")
    for is_hand_back in [true, false] {
      crust.ann.send(Server.readings.add(bb22, 5_000, march(1), is_hand_back))
    }

    adopt_suggestion(crust.ann)
    strike_latest_reading(crust.depot, bb22)
    expect notices(crust.ann) == [notice(1)]
  })
}

test "the notice stays if a van is swapped with another, and goes if it's the same van rehired" {
  play(() => {
    (crust, registration) = (bakery_in_swap(today: 3), each("CC33", "aa 11"))
    aa11 = crust.van_id("AA11")
    check_in(crust.depot, aa11, 5_000)
    _ = crust.add_van(terms_for(registration), coast())
    adopt_suggestion(crust.ann)
    expect notices(crust.ann) == if registration == "CC33" { [notice(3)] } else { [] }
  })
}

test "a swap's notice doesn't come back when the pair's next swap is over" {
  play(() => {
    var crust = bakery_in_swap(today: 3)
    for day in [3, 4] {
      crust.go_to(day)
      if day == 4 { adopt_suggestion(crust.ann) }

      end_first_swap(crust.ann)
    }

    expect notices(crust.ann) == [notice(4, promised: 15)]
  })
}

test "the newest swap's notice comes first, and the depot sees them only under that customer" {
  play(() => {
    crust = bakery_in_swap(today: 6)
    _ = crust.add_van(terms_for("CC33", 1_300), hills())
    _ = crust.add_van(terms_for("DD44"), spare())
    adopt_suggestion(crust.ann)
    for _ in 0..2 { end_first_swap(crust.ann) }

    both = [notice(6, promised: 10, vans: "CC33 and DD44"), notice(6)]
    expect notices(crust.ann) == both
    expect notices(crust.depot, "/customers/{crust.business_id}") == both
    expect notices(crust.depot) == []
  })
}

test "the warning and the notice use a registration as it's since been corrected" {
  play(() => {
    crust = bakery_in_swap(today: 3)
    (aa11, bb22) = (crust.van_id("AA11"), crust.van_id("BB22"))
    _ = crust.depot.send(
      Server.hires.change_terms(bb22, Edit.of(terms_for("BB22"), terms_for("BB23")))
    )
    office = crust.depot.open_tab("/vans/{aa11}")
    office.click("Check in")
    expect warnings(office) == [warning("BB23", 3)]
    check_in(crust.depot, aa11, 5_040)
    expect notices(crust.ann) == [notice(3, vans: "AA11 and BB23")]
  })
}

test "a form that's left open past midnight warns of the new day" {
  play(() => {
    crust = bakery_in_swap(today: 3)
    aa11 = crust.van_id("AA11")
    wait(14h + 50m)
    office = crust.depot.open_tab("/vans/{aa11}")
    office.click("Check in")
    expect warnings(office) == [warning("BB22", 3)]
    wait(15m)
    expect warnings(office) == [warning("BB22", 4)]
  })
}

// ## Whatever is done to a swap

fn real_last_day(crust: Bakery) -> Int {
  (own_fleet(crust.ann).past_swaps[0].real_last_day else panic("it has a last day")).day
}

// Fills in one of the depot's forms for a van, and returns the button that saves it.
fn fill_in_a_form(office: BrowserTab, today: Int, edit rng: Rng) -> Text {
  read_on = "{march(today - rng.below(2))}"
  match rng.below(5) {
    0 => {
      office.click("Check in")
      office.type("Final reading", "5000")
      office.type("Returned on", read_on)
      "Confirm final reading"
    }
    1 => {
      office.click("Add a reading")
      office.type("Odometer", "5000")
      office.type("Read on", read_on)
      if rng.below(2) == 0 { office.click(has_gone_back) }
      "Save reading"
    }
    else => {
      office.click("Change terms")
      office.type("End date", "{march(rng.below(20) - 1)}")
      "Save terms"
    }
  }
}

// What's shown is compared with what the server really does to the swap.
test "a form warns just if saving it cuts a swap short, and a notice follows any cut" (seed: u32) {
  set_time_limit(3m)
  play(() => {
    var rng = random.new(seed), crust = bakery_in_swap(today: 2)
    (aa11, bb22) = (crust.van_id("AA11"), crust.van_id("BB22"))
    while crust.today < 24 {
      (id, partner) = if rng.below(2) == 0 { (copy aa11, "BB22") } else { (copy bb22, "AA11") }

      was = real_last_day(crust)
      if rng.below(8) == 0 and crust.today < was {
        end_first_swap(crust.ann)
      } else if crust.depot.send(Server.vans.show(id)).may.manage {
        office = crust.depot.open_tab("/vans/{id}")
        save = fill_in_a_form(office, crust.today, edit rng)
        warned = warnings(office)
        office.click(save)
        office.close()
        now = real_last_day(crust)
        expect warned == if now == was { [] } else { [warning(partner, now)] }
      }

      last_day = real_last_day(crust)
      expect notices(crust.ann)
        == if last_day < 14 and crust.today <= last_day + 7 { [notice(last_day)] } else { [] }
      crust.go_to(crust.today + 1 + rng.below(6))
    }
  })
}

test "a form that's already open warns of a swap that's adopted behind it" {
  play(() => {
    crust = bakery_with_two_vans()
    aa11 = crust.van_id("AA11")
    due_soon = terms_for("AA11", 1_000, end_day: 15)
    _ = crust.depot.send(Server.hires.change_terms(aa11, Edit.of(terms_for("AA11"), due_soon)))
    office = crust.depot.open_tab("/returns")
    office.click("Check in AA11")
    expect warnings(office) == []
    adopt_suggestion(crust.ann)
    expect becomes_true(15s, () => warnings(office) == [warning("BB22", 1)])
  })
}
