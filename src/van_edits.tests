// running_swaps.tests has the scenes in which a swap's vans are edited.
import server/saved_state
import ../share/route { march }
import ./actions { terms_for }
import ./bakery { coast, town }
import ./van { Stint, read_at, sample_van }

test "a swap isn't cut short while one of its vans has a reading from after today" {
  var db = State {}
  db.contacts.put("ann", "bakery")
  for (id, own, partner_id, taken) in [("a", coast(), "b", town()), ("b", town(), "a", coast())] {
    stint = Stint { swap_id: "swap", partner_id, last_day: march(14) }
    van = Van { ..sample_van(own).with_swap(stint, taken, march(1)), terms: terms_for(id) }
    db.put_van(id, "bakery", if id == "a" { read_at(van, 7, 5_100) } else { van })
  }

  // The clock has been put back from the 7th to the 6th.
  viewer = access.as_author(db, saved_state.fake_tx("ann", march(6).start_of_day(), 0))
  hire = access.hire(db, viewer, "b")
  save_hire(edit db, viewer, hire, read_at(hire.van, 6, 5_500), march(6))
  again = access.hire(db, viewer, "b")
  expect save_hire(
    edit db,
    viewer,
    again,
    read_at(again.van, 6, 5_500, :hand_back),
    march(6),
  ) fails e and e.message.contains("the server's clock must be wrong")
}
