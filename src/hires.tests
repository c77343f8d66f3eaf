import tasks
import server/saved_state
import server/scenarios
import ../share/route { march }
import ./account { signed_in }
import ./actions { hire_out, terms_for }
import ./bakery { bakery }
import ./fleets
import ./main { play }
import ./people { invited }
import ./roles { Role }
import ./van { read_at, sample_van }

test "a van is on one hire at a time, however its registration is typed" with scenarios {
  play(() => {
    crust = bakery()
    first = crust.add_van(terms_for("AB12 CDE"))
    expect crust.add_van(terms_for("ab12cde")) fails e
      and e.message == "That van is already out on hire."

    second = crust.add_van(terms_for("XY34 ZZZ"))
    renaming =
      Server.hires.change_terms(second, Edit.of(terms_for("XY34 ZZZ"), terms_for("AB12 CDE")))
    expect crust.depot.send(renaming) fails e and e.message == "That van is already out on hire."
    crust.depot.send(Server.hires.remove(first, Seen.of(terms_for("AB12 CDE"))))
    expect crust.depot.send(renaming).registration == "AB12 CDE"
  })
}

test "a registration that only looks different doesn't get a van a second hire" with scenarios {
  play(() => {
    crust = bakery()
    _ = crust.add_van(terms_for("FAR"))
    expect crust.add_van(terms_for("F\u{a0}AR")) fails e
      and e.message == "That van is already out on hire."

    other = crust.add_van(terms_for("NEAR"))
    cyrillic = terms_for("F\u{410}R")
    expect crust.add_van(cyrillic) fails e and e.message.contains("A to Z")
    expect crust.depot.send(
      Server.hires.change_terms(other, Edit.of(terms_for("NEAR"), cyrillic))
    ) fails e and e.message.contains("A to Z")
  })
}

// U+202E can't be seen, but a browser draws what follows it from right to left.
test "a registration that's drawn backwards doesn't get a van a second hire" with scenarios {
  play(() => {
    crust = bakery()
    _ = crust.add_van(terms_for("FAR"))
    backwards = terms_for("\u{202e}RAF")
    expect crust.add_van(backwards) fails e and e.message.contains("A to Z")

    other = crust.add_van(terms_for("RAF"))
    expect crust.depot.send(
      Server.hires.change_terms(other, Edit.of(terms_for("RAF"), backwards))
    ) fails e and e.message.contains("A to Z")
  })
}

test "if two clerks hire out one van at once, only one customer gets it" with scenarios {
  play(() => {
    clerks = [signed_in("admin"), invited("dee", :staff).0]
    customers = ["Crust Bakery", "Petal"].map(name => clerks[0].send(Server.businesses.add(name)))
    simulate(only: [], () => {
      replies = tasks.map_index(2, i => {
        terms = terms_for(["AB12 CDE", "ab12-cde"][i])
        clerks[i].post_call(Server.hires.open(customers[i], march(1), 5_000, terms))
      })

      expect replies.count(reply => reply.status() == 200) == 1
      expect replies.count(reply => reply.contains("already out on hire")) == 1
      for i, id in customers {
        has_van = clerks[0].send(Server.fleets.show(id)).vans.size == 1
        expect has_van == (replies[i].status() == 200)
      }
    })
  })
}

test "a hire needs a real customer, and dates that make sense" with scenarios {
  play(() => {
    crust = bakery()
    terms = terms_for("AB12 CDE")
    expect hire_out(crust.depot, "nobody", terms) fails e and e.kind is :not_found
    expect crust.add_van(Terms { ..terms, end_date: march(0) }) fails e
      and e.message == "A hire can't end before it starts."
    expect crust.depot.send(Server.hires.open(crust.business_id, march(2), 0, terms)) fails e
      and e.message.contains("handed over")
  })
}

test "a customer can't open, change or remove a hire" with scenarios {
  play(() => {
    crust = bakery()
    terms = terms_for("AB12 CDE")
    id = crust.add_van(terms)
    more_miles = Edit.of(terms, terms_for("AB12 CDE", 9_000))
    expect hire_out(crust.ann, crust.business_id, terms_for("XY34 ZZZ")) fails e
      and e.kind is :forbidden
    expect crust.ann.send(Server.hires.change_terms(id, more_miles)) fails e
      and e.kind is :forbidden
    expect crust.ann.send(Server.hires.remove(id, Seen.of(terms))) fails e and e.kind is :forbidden
  })
}

// Earlier releases took such registrations for different vans, so one van's hires may overlap.
test "a hire that an earlier release saved can still be given more miles" {
  registration = each("FAR", "F.AR")
  (older, twin) = (Van { ..sample_van(), terms: terms_for(registration) }, terms_for("F\u{a0}AR"))
  var db = State {}
  db.put_van("older", "bakery", older)
  db.put_van("twin", "bakery", read_at(Van { ..sample_van(), terms: twin }, 5, 5_400, :final))

  tx = saved_state.fake_tx("dee", march(6).start_of_day(), Role.staff.rank())
  more_miles = terms_for(registration, 3_000)
  check_terms(db, access.as_author(db, tx), "older", more_miles, older.odometer.first())
}
