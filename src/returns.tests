import calls { Edit }
import tasks
import test_tabs { css }
import server/scenarios { TestClient, wait }
import ../share/route { march }
import ./actions {
  basis_seen, check_in, correct_handover_to, customer, final_seen, give_route, terms_for,
}
import ./bakery { Bakery, bakery }
import ./hires
import ./main { play }
import ./people { invited }
import ./readings
import ./vans

with scenarios, test_tabs

test "a customer hands a van back, and the depot's final reading sets the charge" {
  play(() => {
    crust = bakery()
    id = crust.add_van(terms_for("AB12 CDE"))
    give_route(crust.ann, id, "Coast", 1_000)
    wait(48h)
    tab = crust.ann.open_tab("/vans/{id}")
    tab.click("Add a reading")
    tab.type("Odometer", "7100")
    tab.click("The van has gone back to the depot")
    tab.click("Save reading")
    expect tab.texts(css(".stats dd"))[..3] == ["£10.00", "2,100", "100 over"]
    expect not tab.is_visible("Check in")
    tab.close()

    wait(24h)
    office = crust.depot.open_tab("/returns")
    office.click("Check in AB12 CDE")
    expect office.value("Final reading") == "7100" and office.value("Returned on") == "2027-03-03"
    office.type("Final reading", "7099")
    office.click("Confirm final reading")
    expect office.has_text(css("dialog"), "Odometers don't go backward")
    office.type("Final reading", "7125")
    expect office.has_text(css("dialog"), "2,125 miles driven, 125 over. The charge is £12.50")
    office.click("Confirm final reading")

    expect office.is_visible("No vans are expected back.")
    expect office.texts(css("#ended tbody td")) == [
      "AB12 CDE Transit",
      "Crust Bakery",
      "3 Mar 2027",
      "7,125",
      "2,125 of 2,000 125 over",
      "£12.50",
    ]

    later = crust.ann.open_tab("/vans/{id}")
    expect later.is_visible("Final charge") and later.is_visible("£12.50")
    expect not later.is_visible("Add a reading") and not later.is_visible("Set route")
    later.visit("/")
    expect later.texts(css(".stats dd")) == ["£0.00", "0 of 0", "0"]
    later.click("Ended hires")
    expect later.texts(css("tbody tr"))
      == ["AB12 CDE Transit 3 Mar 2027 7,125 2,125 of 2,000 125 over £12.50"]
  })
}

test "vans are expected once they're handed back or due within two weeks" {
  play(() => {
    crust = bakery()
    for day in [16, 15, 1] { _ = crust.add_van(terms_for("DUE {day}", end_day: day)) }

    early = crust.add_van(terms_for("EARLY"))
    crust.ann.send(Server.readings.add(early, 5_010, march(1), is_hand_back: true))
    expect crust.depot.open_tab("/returns").texts(css(".expected .plate"))
      == ["EARLY", "DUE 1", "DUE 15"]
  })
}

test "only the depot confirms a final reading, and only on the terms that it saw" {
  play(() => {
    crust = bakery()
    id = crust.add_van(terms_for("AB12 CDE"))
    confirming = Server.returns.confirm(id, basis_seen(crust.depot, id), 8_000, march(1))
    expect crust.ann.send(confirming) fails e and e.kind is :forbidden
    _ = crust.depot.send(
      Server.hires.change_terms(id, Edit.of(terms_for("AB12 CDE"), terms_for("AB12 CDE", 10)))
    )
    expect crust.depot.send(confirming) fails e and e.code == "changed_elsewhere"
  })
}

test "a charge isn't confirmed unseen, if the handover is corrected behind the form" {
  play(() => {
    crust = bakery()
    id = crust.add_van(terms_for("AB12 CDE"))
    confirming = Server.returns.confirm(id, basis_seen(crust.depot, id), 7_000, march(1))
    office = crust.depot.open_tab("/vans/{id}")
    office.click("Check in")
    office.type("Final reading", "7000")
    expect office.has_text(css("dialog"), "The charge is £0.00")

    correct_handover_to(crust.depot, id, 4_000)
    expect crust.depot.send(confirming) fails e and e.code == "changed_elsewhere"
    wait(15s)
    office.click("Confirm final reading")
    expect crust.depot.send(Server.vans.show(id)).final is none
    expect office.has_text(css("dialog"), "The charge is £100.00")
    office.click("Confirm final reading")
    expect crust.depot.send(Server.vans.show(id)).final?.charge == 10_000
  })
}

test "a hire that has ended can't be changed, and its van can be hired again" {
  play(() => {
    crust = bakery()
    id = crust.add_van(terms_for("AB12 CDE"))
    agreed = terms_for("AB12 CDE")
    confirming = Server.returns.confirm(id, basis_seen(crust.depot, id), 8_000, march(1))
    crust.depot.send(confirming)

    detail = crust.depot.send(Server.vans.show(id))
    replies = [
      crust.depot.post_call(confirming),
      crust.depot.post_call(Server.readings.strike_latest(id, Seen.of(detail.latest))),
      crust.depot.post_call(
        Server.hires.change_terms(id, Edit.of(agreed, terms_for("AB12 CDE", 10)))
      ),
      crust.depot.post_call(Server.hires.remove(id, Seen.of(agreed))),
      crust.ann.post_call(Server.readings.add(id, 9_000, march(1))),
    ]
    for reply in replies { expect reply.contains("final reading has been confirmed") }
    expect give_route(crust.ann, id, "Coast", 100) fails e
      and e.message.contains("has been confirmed")

    expect crust.depot.send(
      Server.hires.open(crust.business_id, march(1), 7_999, terms_for("ab12cde"))
    ) fails e and e.message == "Odometers don't go backward, and this van came back with 8,000."
    expect crust.depot.send(Server.hires.open(crust.business_id, march(0), 8_000, agreed)) fails e
      and e.message.contains("still on its last hire")
    _ = crust.depot.send(Server.hires.open(crust.business_id, march(1), 8_000, agreed))
  })
}

// ## Striking out a final reading

fn hire_aa11(depot: TestClient, business_id: Str, miles: Miles) -> Text {
  depot.send(Server.hires.open(business_id, march(1), miles, terms_for("AA11", 6_000)))
}

// Returns the id of a hire that should have ended at 7,125.
fn add_mistyped_return(crust: Bakery) -> Text {
  id = hire_aa11(crust.depot, crust.business_id, 1_000)
  crust.ann.send(Server.readings.add(id, 7_120, march(1), is_hand_back: true))
  check_in(crust.depot, id, 71_250)
  id
}

test "an admin strikes out a mistyped final reading, and the van is checked in afresh" {
  play(() => {
    crust = bakery()
    id = add_mistyped_return(crust)
    office = crust.depot.open_tab("/vans/{id}")
    office.click("Strike out the final reading")
    expect office.has_text(css("dialog"), "Strike out 71,250?")
    expect office.has_text(css("dialog"), "The charge of £6,425.00 is withdrawn")
    office.click("Cancel")
    expect office.is_visible("Final charge") and office.is_visible("£6,425.00")

    office.click("Strike out the final reading")
    office.click("Strike out")
    expect office.has_text(css(".alert"), "This van has been handed back.")
    office.visit("/returns")
    expect office.is_visible("No hire has ended yet.")
    office.click("Check in AA11")
    expect office.value("Final reading") == "7120"
    office.type("Final reading", "7125")
    office.click("Confirm final reading")

    tab = crust.ann.open_tab("/vans/{id}")
    expect tab.is_visible("Final charge") and tab.is_visible("£12.50")
    expect tab.texts(css("tbody tr")) == [
      "1 Mar 2027 Struck out Admin 71,250",
      "1 Mar 2027 Final, confirmed Admin 7,125",
      "1 Mar 2027 Handed back ann 7,120",
      "1 Mar 2027 Start of hire Admin 1,000",
    ]
    _ = hire_aa11(crust.depot, crust.business_id, 7_125)
  })
}

test "nobody but an admin strikes out a final reading" {
  play(() => {
    crust = bakery()
    id = add_mistyped_return(crust)
    for client in [invited("dee", :staff).0, crust.ann] {
      expect not client.open_tab("/vans/{id}").is_visible("Strike out the final reading")
      expect client.send(Server.returns.strike_final(id, final_seen(crust.depot, id))) fails e
        and e.kind is :forbidden
    }

    expect crust.ann.send(Server.vans.show(id)).summary.charge == 642_500
  })
}

const hired_again = "This van has been hired out again, so this final reading stands."

test "a final reading stands while its van has a later hire, open or ended" {
  play(() => {
    (crust, (_, florist)) = (bakery(), customer("flo", "Petal"))
    first = add_mistyped_return(crust)
    striking = Server.returns.strike_final(first, final_seen(crust.depot, first))
    later = hire_aa11(crust.depot, florist, 71_250)
    expect not crust.depot.open_tab("/vans/{first}").is_visible("Strike out the final reading")
    expect crust.depot.send(striking) fails e and e.message == hired_again

    if each(true, false) {
      crust.depot.send(Server.hires.remove(later, Seen.of(terms_for("AA11", 6_000))))
      crust.depot.send(striking)
      expect crust.depot.send(Server.vans.show(first)).summary.stage == :handed_back
    } else {
      check_in(crust.depot, later, each(71_250, 71_300))
      expect crust.depot.send(striking) fails e and e.message == hired_again
      crust.depot.send(Server.returns.strike_final(later, final_seen(crust.depot, later)))
      expect crust.depot.send(Server.vans.show(later)).summary.stage == :on_hire
      expect crust.depot.send(striking) fails e and e.message == hired_again
    }
  })
}

test "a hire is the later one if it was given the registration later, though entered first" {
  play(() => {
    crust = bakery()
    renamed = crust.add_van(terms_for("AA1"))
    first = hire_aa11(crust.depot, crust.business_id, 1_000)
    check_in(crust.depot, first, 5_000)
    _ = crust.depot.send(
      Server.hires.change_terms(renamed, Edit.of(terms_for("AA1"), terms_for("aa 11")))
    )
    check_in(crust.depot, renamed, 5_000)
    expect crust.depot.send(
      Server.returns.strike_final(first, final_seen(crust.depot, first))
    ) fails e and e.message == hired_again
    crust.depot.send(Server.returns.strike_final(renamed, final_seen(crust.depot, renamed)))
  })
}

test "a final reading that was confirmed again isn't struck out from an old screen" {
  play(() => {
    crust = bakery()
    id = add_mistyped_return(crust)
    (office, striking) = (
      crust.depot.open_tab("/vans/{id}"),
      Server.returns.strike_final(id, final_seen(crust.depot, id)),
    )
    office.click("Strike out the final reading")
    crust.depot.send(striking)
    expect crust.depot.send(striking) fails e and e.message.contains("no final reading")

    (miles, saw_it_open) = (each(7_125, 71_250), each(true, false))
    if saw_it_open { wait(15s) }
    check_in(crust.depot, id, miles)
    expect crust.depot.send(striking) fails e and e.code == "changed_elsewhere"

    // The question was about the first one, so it has either gone or is stopped.
    wait(15s)
    if saw_it_open { expect office.count(css("dialog")) == 0 } else { office.click("Strike out") }

    expect crust.depot.send(Server.vans.show(id)).final?.miles == miles
  })
}

test "if a final reading is struck out as its van is hired again, only one of them happens" {
  play(() => {
    crust = bakery()
    id = add_mistyped_return(crust)
    (clerk, seen) = (invited("dee", :staff).0, final_seen(crust.depot, id))
    simulate(only: [], () => {
      replies = tasks.map_index(2, i => if i == 0 {
        crust.depot.post_call(Server.returns.strike_final(id, seen))
      } else {
        clerk.post_call(Server.hires.open(crust.business_id, march(1), 71_250, terms_for("AA11")))
      })

      expect replies.map(reply => reply.status()).sorted() == [200, 400]
      expect (crust.depot.send(Server.vans.show(id)).final is none) == (replies[0].status() == 200)
    })
  })
}
