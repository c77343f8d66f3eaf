import tasks
import test_tabs { BrowserTab, css }
import server/saved_state
import server/scenarios { TestClient, wait }
import ../share/route { march }
import ./actions {
  check_in, correct_handover_to, customer, handover_edit, restart, strike_latest_reading, terms_for,
}
import ./bakery { Bakery, bakery, bakery_with_two_vans, coast }
import ./hires
import ./main { play }
import ./people { invited }
import ./roles { Role }
import ./van { read_at, sample_van }
import ./vans

with scenarios, test_tabs

fn miles_listed(client: TestClient, id: Str) -> List<Int> {
  client.send(Server.readings.list(id)).map(reading => Int(reading.miles))
}

fn enter(tab: BrowserTab, miles: Str) {
  tab.type("Odometer", miles)
  tab.click("Save reading")
}

test "a reading moves the projection, and a lower one is refused" {
  play(() => {
    crust = bakery()
    id = crust.add_van(terms_for("AB12 CDE"), coast())
    wait(48h)
    tab = crust.ann.open_tab("/")
    tab.click("Add a reading for AB12 CDE")
    expect tab.is_visible("The last reading was 5,000. We'd expect about 5,200 by tonight.")
    enter(tab, "5350")
    expect tab.texts(css("tbody td"))[2..6]
      == ["5,350 Today", "31 Mar 2027 28 days left", "3,150 of 2,000 1,150 over", "£115.00"]

    tab.click("Add a reading for AB12 CDE")
    enter(tab, "5349")
    expect tab.has_text(
      css("dialog"),
      "Odometers don't go backward, and the last reading was 5,350.",
    )
    tab.type("Read on", "2027-03-04")
    enter(tab, "5400")
    expect tab.is_visible("That day hasn't come yet.")
    expect miles_listed(crust.ann, id) == [5_350, 5_000]
  })
}

test "a likely typo is queried, and if it's saved anyway the depot strikes it out" {
  play(() => {
    crust = bakery()
    id = crust.add_van(terms_for("AB12 CDE"))
    tab = crust.ann.open_tab("/vans/{id}")
    tab.click("Add a reading")
    enter(tab, "51000")
    tab.click("Let me check")
    expect miles_listed(crust.ann, id) == [5_000]
    tab.click("Save reading")
    tab.click("Yes, save it")

    striking =
      Server.readings.strike_latest(id, Seen.of(crust.ann.send(Server.vans.show(id)).latest))
    expect not tab.is_visible("Strike out the latest")
    expect crust.ann.send(striking) fails e and e.kind is :forbidden

    office = crust.depot.open_tab("/vans/{id}")
    office.click("Strike out the latest")
    office.click("Strike out")
    tab.click("Add a reading")
    enter(tab, "5100")
    expect tab.texts(css("tbody tr")) == [
      "1 Mar 2027 Struck out ann 51,000",
      "1 Mar 2027 On the road ann 5,100",
      "1 Mar 2027 Start of hire Admin 5,000",
    ]

    // A colleague whose screen still shows the typo mustn't strike out its correction.
    expect crust.depot.send(striking) fails e and e.code == "changed_elsewhere"
    expect crust.depot.send(Server.hires.remove(id, Seen.of(terms_for("AB12 CDE")))) fails e
      and e.message.contains("has readings")
  })
}

// The route accounts for 200 miles since handover, so the limit is twice that and 500 more.
test "a reading is queried from the first mile past the limit" {
  play(() => {
    var crust = bakery_with_two_vans()
    aa11 = crust.van_id("AA11")
    crust.go_to(3)
    tab = crust.ann.open_tab("/vans/{aa11}")
    tab.click("Add a reading")
    enter(tab, "5901")
    expect tab.is_visible("Is 5,901 right?")
    tab.click("Let me check")
    expect miles_listed(crust.ann, aa11) == [5_000]

    enter(tab, "5900")
    expect tab.count(css("dialog")) == 0 and miles_listed(crust.ann, aa11) == [5_900, 5_000]
    expect tab.texts(css(".stats dd"))[..2] == ["£170.00", "3,700"]
  })
}

test "the form says how to put a van that's handed back on hire again, and that works" {
  play(() => {
    crust = bakery_with_two_vans()
    tab = crust.ann.open_tab("/vans/{crust.van_id("AA11")}")
    advice = "It's marked as handed back. Leave that unticked to put it back on hire."
    tab.click("Add a reading")
    expect not tab.is_visible(advice)
    tab.click("The van has gone back to the depot")
    enter(tab, "5050")
    expect tab.texts(css(".stats dd"))[..2] == ["£0.00", "50"]

    tab.click("Add a reading")
    expect tab.is_visible(advice) and not tab.is_checked("The van has gone back to the depot")
    enter(tab, "5050")
    expect tab.texts(css(".stats dd"))[..2] == ["£105.00", "3,050"]
  })
}

test "readings that arrive together are saved in order or refused" {
  play(() => {
    crust = bakery()
    id = crust.add_van(terms_for("AB12 CDE"))
    simulate(only: [], () => {
      senders = [copy crust.ann, copy crust.depot, copy crust.ann]
      replies = tasks.map_index(
        3,
        i => senders[i].post_call(Server.readings.add(id, [5_200, 5_100, 5_300][i], march(1))),
      )
      saved = miles_listed(crust.ann, id)
      expect saved[0] == 5_300 and saved == saved.sorted().reversed()
      expect saved.size == 1 + replies.count(reply => reply.status() == 200)
    })
  })
}

test "a reading is saved once whatever the network does, and outlasts a restart" {
  play(() => {
    crust = bakery()
    id = crust.add_van(terms_for("AB12 CDE"))
    tab = crust.ann.open_tab("/vans/{id}")
    tab.click("Add a reading")
    tab.set_network(each(:lost_request(1), :lost_reply(1), :repeat(5s)))
    enter(tab, "5100")
    wait(45s)
    restart()
    expect miles_listed(crust.ann, id) == [5_100, 5_000]
  })
}

test "another customer can't see or add a van's readings" {
  play(() => {
    (id, (flo, _)) = (bakery().add_van(terms_for("AB12 CDE")), customer("flo", "Petal"))
    expect flo.send(Server.readings.list(id)) fails e and e.kind is :not_found
    expect flo.send(Server.readings.add(id, 9_000, march(1))) fails e and e.kind is :not_found
  })
}

// ## Correcting a handover

// Returns the id of a hire that ends today, and really went out at 42,000.
fn add_mistyped_handover(crust: Bakery) -> Text {
  terms = terms_for("BB22", 6_000, end_day: 1)
  id = crust.depot.send(Server.hires.open(crust.business_id, march(-27), 4_200, terms))
  crust.ann.send(Server.readings.add(id, 45_000, march(1)))
  id
}

test "a clerk corrects a mistyped handover, and the customer sees both figures" {
  play(() => {
    (crust, (clerk, _)) = (bakery(), invited("dee", :staff))
    id = add_mistyped_handover(crust)
    office = clerk.open_tab("/vans/{id}")
    expect office.texts(css(".stats dd"))[..2] == ["£3,480.00", "40,800"]
    office.click("Correct the handover")
    expect office.value("Odometer at handover") == "4200"
    office.type("Odometer at handover", "45001")
    office.click("Save correction")
    expect office.has_text(css("dialog"), "the next reading was 45,000.")
    office.type("Odometer at handover", "42000")
    office.click("Save correction")
    expect office.count(css("dialog")) == 0

    tab = crust.ann.open_tab("/vans/{id}")
    expect tab.texts(css(".stats dd"))[..2] == ["£0.00", "3,000"]
    expect tab.texts(css("tbody tr")) == [
      "1 Mar 2027 On the road ann 45,000",
      "1 Feb 2027 Start of hire dee 42,000",
      "1 Feb 2027 Struck out Admin 4,200",
    ]
    expect not tab.is_visible("Correct the handover")
  })
}

test "only the depot corrects a handover, and only until the final reading is confirmed" {
  play(() => {
    (crust, (clerk, _)) = (bakery(), invited("dee", :staff))
    id = add_mistyped_handover(crust)
    expect correct_handover_to(crust.ann, id, 42_000) fails e and e.kind is :forbidden
    correct_handover_to(clerk, id, 42_000)
    correct_handover_to(clerk, id, 42_000)
    check_in(clerk, id, 45_100)
    expect correct_handover_to(clerk, id, 42_001) fails e
      and e.message.contains("has been confirmed")
    expect miles_listed(crust.ann, id) == [45_100, 45_000, 42_000, 4_200]
  })
}

test "a handover can be corrected up to the next reading that stands" {
  play(() => {
    (crust, (clerk, _)) = (bakery(), invited("dee", :staff))
    id = add_mistyped_handover(crust)
    correct_handover_to(clerk, id, 45_000)
    strike_latest_reading(clerk, id)
    correct_handover_to(clerk, id, 46_000)
    expect clerk.send(Server.vans.show(id)).summary.odometer == 46_000
  })
}

test "a handover isn't corrected to below the van's last hire, and can still be removed" {
  play(() => {
    crust = bakery()
    terms = terms_for("AA11")
    check_in(
      crust.depot,
      crust.depot.send(Server.hires.open(crust.business_id, march(1), 0, terms)),
      5_000,
    )
    check_in(crust.depot, crust.add_van(terms_for("aa 11")), 7_125)
    id = crust.depot.send(Server.hires.open(crust.business_id, march(1), 7_200, terms))
    for miles in [720, 7_124] {
      expect correct_handover_to(crust.depot, id, miles) fails e
        and e.message == "Odometers don't go backward, and this van came back with 7,125."
    }

    correct_handover_to(crust.depot, id, 7_125)
    office = crust.depot.open_tab("/vans/{id}")
    office.click("Entered by mistake?")
    office.click("Remove")
    expect office.is_visible("No vans are on hire.")
  })
}

test "a handover that a colleague has corrected isn't overwritten from an old screen" {
  play(() => {
    (crust, (clerk, _)) = (bakery(), invited("dee", :staff))
    id = add_mistyped_handover(crust)
    stale = Server.readings.correct_handover(id, handover_edit(clerk, id, 42_000))
    office = clerk.open_tab("/vans/{id}")
    office.click("Correct the handover")
    office.type("Odometer at handover", "42000")

    // It's refused even once the figure has been put back.
    for miles in [40_000, 4_200] {
      correct_handover_to(crust.depot, id, miles)
      expect clerk.send(stale) fails e and e.code == "changed_elsewhere"
    }

    wait(15s)
    office.click("Save correction")
    expect miles_listed(crust.ann, id) == [45_000, 40_000, 4_200, 4_200]
  })
}

test "if a handover is raised as a lower reading arrives, only one of them is saved" {
  play(() => {
    crust = bakery()
    id = crust.add_van(terms_for("AB12 CDE"))
    raising = Server.readings.correct_handover(id, handover_edit(crust.depot, id, 6_000))
    simulate(only: [], () => {
      replies = tasks.map_index(2, i => {
        if i == 0 {
          crust.depot.post_call(raising)
        } else {
          crust.ann.post_call(Server.readings.add(id, 5_500, march(1)))
        }
      })

      expect replies.map(reply => reply.status()).sorted() == [200, 400]
      expect miles_listed(crust.ann, id)
        == [if replies[0].status() == 200 { 6_000 } else { 5_500 }, 5_000]
    })
  })
}

// Earlier releases took such registrations for different vans, so one van's hires may overlap.
test "a look-alike hire that ended after a handover doesn't stop its correction" {
  (twin, day) = (Van { ..sample_van(), terms: terms_for("F\u{a0}AR") }, each(1, 5))
  var db = State {}
  db.put_van("twin", "bakery", read_at(twin, day, 5_400, :final))
  viewer =
    access.as_author(db, saved_state.fake_tx("dee", march(6).start_of_day(), Role.staff.rank()))
  handover = odometer.reading(1, 5_100, :handover)
  if day == 1 {
    expect check_previous_hires(db, viewer, "open", "far", handover) fails _
  } else {
    check_previous_hires(db, viewer, "open", "far", handover)
  }
}
