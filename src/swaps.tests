import tasks
import test_tabs { css }
import server/scenarios { TestClient, becomes_true, wait }
import ../share/route { march }
import ./account { signed_in }
import ./fleets { Fleet }
import ./hires { customer, hire_out, terms_for }
import ./main { play }
import ./people { invited }
import ./vans { give_route }
import ./home
import ./readings
import ../share/terms { Terms }

with scenarios, test_tabs

// There are 30 days to go. AA11 will be 1,000 miles over, which costs £100, and CC33 500 over,
// which costs £50. BB22 has room for most of AA11's route.
pub fn bakery() -> (TestClient, TestClient, Text) {
  (depot, (ann, id)) = (signed_in("admin"), customer("ann", "Crust Bakery"))
  give_route(ann, hire_out(depot, id, terms_for("AA11", 2_000)), "Coast", 100)
  give_route(ann, hire_out(depot, id, terms_for("BB22", 2_800)), "Town", 20)
  give_route(ann, hire_out(depot, id, terms_for("CC33", 1_000)), "Hills", 50)
  (depot, ann, id)
}

pub fn own_fleet(client: TestClient) -> Fleet {
  :customer(fleet) = client.send(Server.home.show()) else panic("they're a customer")
  fleet
}

pub fn suggested(client: TestClient) -> Suggestion {
  own_fleet(client).suggestion else panic("there's one")
}

fn route_names(client: TestClient) -> List<Text> {
  own_fleet(client).vans.map(van => Text(van.route?.name else "none"))
}

test "a customer sees the best swap, adopts it, and pays what it promised" {
  play(() => {
    (_, ann, _) = bakery()
    tab = ann.open_tab("/")
    expect tab.texts(css(".stats dd"))[..3] == ["£150.00", "2 of 3", "1,500"]
    expect tab.is_visible("Swap two routes and save £80.00")
    expect tab.is_visible("Projected charges would fall from £150.00 to £70.00.")
    expect tab.texts(css(".swap .plate")) == ["AA11", "BB22"]
    expect tab.texts(css(".forecast")) == [
      "Now Coast 100 miles a day, Mon–Sun £100.00 3,000 of 2,000 1,000 over",
      "After Town 20 miles a day, Mon–Sun £0.00 600 of 2,000 1,400 to spare",
      "Now Town 20 miles a day, Mon–Sun £0.00 600 of 2,800 2,200 to spare",
      "After Coast 100 miles a day, Mon–Sun £20.00 3,000 of 2,800 200 over",
    ]
    expect not tab.has_text(css(".swap"), "goes back first")

    tab.click("Adopt this swap")
    expect tab.is_visible("From tomorrow, AA11 drives Town and BB22 drives Coast.")
    tab.click("Swap routes")
    expect route_names(ann) == ["Town", "Coast", "Hills"]
    expect tab.texts(css(".stats dd"))[..3] == ["£70.00", "2 of 3", "700"]

    // That has made room on AA11 for CC33's route.
    tab.click("Adopt this swap")
    tab.click("Swap routes")
    expect route_names(ann) == ["Hills", "Coast", "Town"]
    expect tab.has_text(css(".alert"), "No single swap would lower the charge.")
    tab.click("Past swaps")
    expect tab.texts(css("tbody tr")) == [
      "1 Mar 2027 AA11 took Hills CC33 took Town ann £50.00",
      "1 Mar 2027 AA11 took Town BB22 took Coast ann £80.00",
    ]
  })
}

test "the customer is told when a swap leaves a route without a van" {
  play(() => {
    (depot, ann, id) = bakery()
    short_hire = Terms { ..terms_for("DD44"), end_date: march(11) }
    give_route(ann, hire_out(depot, id, short_hire), "Spare", 0)
    expect ann.open_tab("/").is_visible(
      "DD44 goes back first, on 11 Mar 2027, so Coast will need another van after that."
    )
  })
}

test "a swap is refused if a reading overtakes it" {
  play(() => {
    (depot, ann, _) = bakery()
    (tab, roomy) = (ann.open_tab("/"), suggested(ann).second.van_id)
    tab.click("Adopt this swap")
    tab.set_network(:late_request(2s))
    tab.click("Swap routes")
    depot.send(Server.readings.add(roomy, 7_000, march(1)))
    expect becomes_true(15s, () => tab.has_text(css("body"), out_of_date))
    expect route_names(ann) == ["Coast", "Town", "Hills"]
  })
}

test "a different swap that arrives behind the question isn't adopted unseen" {
  play(() => {
    (depot, ann, id) = bakery()
    tab = ann.open_tab("/")
    tab.click("Adopt this swap")
    give_route(ann, hire_out(depot, id, terms_for("DD44", 9_000)), "Spare", 0)
    wait(15s)
    tab.click("Swap routes")
    expect tab.is_visible("Swap two routes and save £100.00")
    expect route_names(ann) == ["Coast", "Town", "Hills", "Spare"]
  })
}

test "yesterday's suggestion is refused" {
  play(() => {
    (_, ann, _) = bakery()
    adopting = Server.swaps.adopt(Seen.of(suggested(ann)))
    wait(24h)
    expect ann.send(adopting) fails e and e.message == out_of_date
  })
}

test "if two colleagues adopt a swap at once, the routes aren't swapped back" {
  play(() => {
    (_, ann, id) = bakery()
    colleagues = [copy ann, invited("bo", business_id: id).0]
    adopting = Server.swaps.adopt(Seen.of(suggested(ann)))
    simulate(only: [], () => {
      replies = tasks.map_index(2, i => colleagues[i].post_call(adopting))
      expect replies.count(reply => reply.status() == 200) == 1
      expect route_names(ann) == ["Town", "Coast", "Hills"]
    })
  })
}

test "both vans change routes or neither does, even if the server crashes or its disk fails" {
  set_time_limit(2m)
  play(() => {
    (_, ann, _) = bakery()
    adopting = Server.swaps.adopt(Seen.of(suggested(ann)))
    same_call = ann.with_header("idempotency-key", "swap")
    _ = simulate(() => same_call.post_call(adopting))
    names = route_names(ann)
    expect names == ["Coast", "Town", "Hills"] or names == ["Town", "Coast", "Hills"]
    same_call.send(adopting)
    expect route_names(ann) == ["Town", "Coast", "Hills"]
  })
}

test "another customer's van is never suggested, and can't be forced into a swap" {
  play(() => {
    ((depot, ann, _), (flo, florist)) = (bakery(), customer("flo", "Petal"))
    ideal = hire_out(depot, florist, terms_for("ZZ99", 50_000))
    give_route(flo, ideal, "Spare", 0)
    expect suggested(ann).second.terms.registration == "BB22"
    expect flo.send(Server.swaps.adopt(Seen.of(suggested(ann)))) fails e and e.kind is :not_found

    var forged = suggested(ann)
    forged.second.van_id = ideal
    expect ann.send(Server.swaps.adopt(Seen.of(forged))) fails e and e.message == out_of_date
    expect route_names(flo) == ["Spare"] and route_names(ann) == ["Coast", "Town", "Hills"]
  })
}

test "the depot sees a customer's suggestion, but can't adopt it" {
  play(() => {
    (depot, ann, id) = bakery()
    tab = depot.open_tab("/customers/{id}")
    expect tab.is_visible("Swap two routes and save £80.00")
      and not tab.is_visible("Adopt this swap")
    expect depot.send(Server.swaps.adopt(Seen.of(suggested(ann)))) fails e and e.kind is :forbidden
  })
}

// ## After a swap

// Returns the depot, Ann, and the ids of CC33 and DD44, whose swap has halved a charge of £200.
pub fn swapped_pair() -> (TestClient, TestClient, Text, Text) {
  (depot, (ann, id)) = (signed_in("admin"), customer("ann", "Crust Bakery"))
  (cc33, dd44) =
    (hire_out(depot, id, terms_for("CC33", 1_000)), hire_out(depot, id, terms_for("DD44", 2_000)))
  give_route(ann, cc33, "Coast", 100)
  give_route(ann, dd44, "Town", 20)
  expect own_fleet(ann).totals.charge == 20_000
  ann.send(Server.swaps.adopt(Seen.of(suggested(ann))))
  (depot, ann, cc33, dd44)
}

fn expect_both_stay(depot: TestClient, ann: TestClient) {
  for van in own_fleet(ann).vans {
    expect depot.send(Server.hires.remove(van.id, Seen.of(van.terms))) fails e
      and e.message.contains("Correct the handover or confirm a final reading instead.")
    expect not depot.open_tab("/vans/{van.id}").is_visible("Entered by mistake?")
  }

  expect own_fleet(ann).vans.size == 2
}

test "a hire that has ever been in a swap can't be removed" {
  play(() => {
    (depot, ann, cc33, dd44) = swapped_pair()
    expect_both_stay(depot, ann)
    expect own_fleet(ann).totals.charge == 10_000

    wait(24h)
    give_route(ann, cc33, "Hills", 10)
    give_route(ann, dd44, "Market", 30)
    expect_both_stay(depot, ann)
  })
}

test "a swap doesn't stop its customer's other hires from being removed" {
  play(() => {
    (depot, ann, id) = bakery()
    ann.send(Server.swaps.adopt(Seen.of(suggested(ann))))
    office = depot.open_tab("/customers/{id}")
    office.click(css("tbody a", text: "CC33"))
    office.click("Entered by mistake?")
    office.click("Remove")
    expect route_names(ann) == ["Town", "Coast"]
  })
}

test "if a hire is removed as its swap is adopted, only one of them happens" {
  play(() => {
    (depot, ann, _) = bakery()
    swap = suggested(ann)
    removing = Server.hires.remove(swap.second.van_id, Seen.of(swap.second.terms))
    simulate(only: [], () => {
      replies = tasks.map_index(2, i => {
        if i == 0 {
          depot.post_call(removing)
        } else {
          ann.post_call(Server.swaps.adopt(Seen.of(swap)))
        }
      })

      expect replies.map(reply => reply.status()).sorted() == [200, 400]
      if replies[0].status() == 200 {
        expect route_names(ann) == ["Coast", "Hills"]
      } else {
        expect route_names(ann) == ["Town", "Coast", "Hills"]
      }
    })
  })
}
