// Takes the real server through a drawn history, with two customers who share a few vans over time.
// After each step, what it took or refused and what each person sees have to match the plain model.
import calls { Edit, Seen }
import random { Rng }
import time { Date }
import server/scenarios { TestClient }
import ../share/route { march }
import ../share/terms { Terms }
import ./account { signed_in }
import ./actions { adopt_suggestion, book, customer, handover_edit, own_fleet, restart, terms_for }
import ./bakery { bakery }
import ./bookings { ListedBooking }
import ./hires
import ./histories { Step, draw_route, draw_step, draw_terms, step_count }
import ./home
import ./main { play }
import ./plain_van { PlainReading, PlainSwap, PlainTerms, PlainVan }
import ./readings
import ./returns { ChargeBasis, FinalReading }
import ./running_swaps { Ending }
import ./vans

const names: List<Text> = ["ann", "flo"]
const van_count = 7

// `van` says which van it is, and `registration` is how that was typed.
data PlainHire { id: Text, customer: Int, van: Int, registration: Text, plain: PlainVan }

data World {
  today: Int = 1,
  depot: TestClient,
  clients: List<TestClient>,
  business_ids: List<Text>,
  hires: List<PlainHire> = [],
  promises: List<List<Promise>> = [[], []],  // each customer's swaps, newest first
}

// A swap as it was adopted, with its two hires as they were then.
data Promise { swap: PlainSwap, first: PlainHire, second: PlainHire }

fn real_terms(registration: Str, terms: PlainTerms) -> Terms {
  Terms {
    ..terms_for(registration, terms.allowance),
    end_date: march(terms.end_day),
    pence_per_mile: terms.pence,
  }
}

fn real_booking(days: (Int, Int)) -> ListedBooking {
  ListedBooking { first_day: march(days.0), last_day: march(days.1) }
}

fn PlainHire.terms(self) -> Terms { real_terms(@registration, @plain.terms) }

fn World.fleet(self, customer: Int) -> List<PlainHire> {
  @hires.filter(hire => hire.customer == customer)
}

fn World.hire_out(edit self, edit rng: Rng, van: Int) {
  registration = ["VAN {van}", "van-{van}", "V\u{a0}AN{van}"][rng.below(3)]
  earlier = @hires.filter(hire => hire.van == van).map(hire => hire.plain)
  miles = (earlier.last()?.latest().miles else 5_000) + rng.below(4) - 1
  (day, customer, terms) =
    (@today - rng.below(3), if rng.below(3) == 0 { 1 } else { 0 }, draw_terms(edit rng))
  is_free =
    earlier.all(it => it.is_closed() and it.latest().miles <= miles and it.latest().day <= day)

  opening =
    Server.hires.open(@business_ids[customer], march(day), miles, real_terms(registration, terms))
  if not is_free or terms.end_day < day {
    expect @depot.send(opening) fails e and e.kind is :invalid
    return
  }

  plain = PlainVan { terms, readings: [PlainReading { day, miles, kind: :handover }] }
  @hires.push(PlainHire { id: @depot.send(opening), customer, van, registration, plain })
  @apply(@hires.size - 1, :set_route(draw_route(edit rng)))
}

fn World.apply(edit self, i: Int, step: Step) {
  hire = copy @hires[i]
  (id, client, is_open) = (hire.id, copy @clients[hire.customer], not hire.plain.is_closed())
  position = @fleet(hire.customer).find_where(it => it.id == id) else never
  match step {
    :pass_days(days) => @pass_days(days)
    :adopt_swap => @adopt_swap(hire.customer)
    :end_swap => @end_swap(hire.customer)
    :book(days_ahead, more_days) => {
      (first, last) = (@today + days_ahead, @today + days_ahead + more_days)
      expect client.post_call(Server.bookings.add(id, march(first), march(last))).status()
        == status_if(@hires[i].plain.book(first, last, @today))
    }
    :cancel(choice) => {
      listed = hire.plain.listed_bookings(@today)
      if not listed.is_empty() {
        days = listed[choice % listed.size]
        expect client.post_call(Server.bookings.cancel(id, Seen.of(real_booking(days)))).status()
          == status_if(@hires[i].plain.cancel(days.0, @today))
      }
    }
    :read(more_miles, days_ago, kind) => {
      (day, miles) = (@today - days_ago, hire.plain.latest().miles + more_miles)
      reply = if kind == :final {
        basis = ChargeBasis { terms: hire.terms(), start_miles: hire.plain.readings[0].miles }
        @depot.post_call(Server.returns.confirm(id, Seen.of(basis), miles, march(day)))
      } else {
        client.post_call(
          Server.readings.add(id, miles, march(day), is_hand_back: kind == :hand_back)
        )
      }

      expect reply.status()
        == status_if(@hires[i].plain.add_reading(PlainReading { day, miles, kind }, @today))
    }
    :strike => {
      seen = Seen.of(@depot.send(Server.vans.show(id)).latest)
      expect @depot.post_call(Server.readings.strike_latest(id, seen)).status()
        == status_if(@hires[i].plain.strike())
    }
    :strike_final => {
      unconfirmed = FinalReading { struck_before: 0, miles: 0, charge: 0 }
      shown = @depot.send(Server.vans.show(id))
      if shown.final is some(final) { expect final.charge == hire.plain.charge(@today) }
      is_last = not @hires[i + 1..].any(later => later.van == hire.van)
      is_taken = is_last and @hires[i].plain.strike_final()
      striking = Server.returns.strike_final(id, Seen.of(shown.final else unconfirmed))
      expect shown.may.strike_final == is_taken
      expect @depot.post_call(striking).status() == status_if(is_taken)
    }
    :correct_handover(more_miles) => {
      miles = hire.plain.readings[0].miles + more_miles
      previous = @hires[..i].last_where(earlier => earlier.van == hire.van)
      is_taken =
        miles >= (previous?.plain.latest().miles else 0) and @hires[i].plain.correct_handover(miles)
      reply =
        @depot.post_call(Server.readings.correct_handover(id, handover_edit(@depot, id, miles)))
      expect reply.status() == status_if(is_taken)
    }
    :correct_route(route) => {
      seen = Seen.of(client.send(Server.vans.show(id)).summary.current_route_after)
      mending = Server.vans.correct_route(id, seen, Edit.of(hire.plain.route(@today), some(route)))
      expect client.post_call(mending).status()
        == status_if(@hires[i].plain.correct_route(route, @today))
    }
    :set_route(route) => {
      setting = Server.vans.set_route(id, Edit.of(hire.plain.route(@today), some(route)))
      expect client.post_call(setting).status() == status_if(is_open)
      if is_open and route != hire.plain.route(@today) { @hires[i].plain.set_route(route, @today) }
    }
    :set_terms(terms) => {
      is_taken = is_open and terms.end_day >= hire.plain.readings[0].day
      changing =
        Server.hires.change_terms(id, Edit.of(hire.terms(), real_terms(hire.registration, terms)))
      expect @depot.post_call(changing).status() == status_if(is_taken)
      if is_taken { @hires[i].plain.terms = terms }
    }
  }

  today = @today
  @edit_fleet(hire.customer, vans => plain_van.follow_up(edit vans, position, today))
  expect @depot.send(Server.vans.show(id)).bookings
    == @hires[i].plain.listed_bookings(today).map(real_booking)
}

fn World.edit_fleet(edit self, customer: Int, change: fn(edit List<PlainVan>)) {
  fleet = @fleet(customer)
  var vans = fleet.map(hire => hire.plain)
  change(edit vans)
  for edit hire in @hires {
    if fleet.find_where(it => it.id == hire.id) is some(at) { hire.plain = vans[at] }
  }
}

fn World.remove(edit self, i: Int) {
  hire = copy @hires[i]
  is_taken = hire.plain.may_be_removed()
  expect @depot.send(Server.vans.show(hire.id)).may.remove == is_taken
  expect @depot.post_call(Server.hires.remove(hire.id, Seen.of(hire.terms()))).status()
    == status_if(is_taken)
  if is_taken { _ = @hires.remove(i) }
}

fn status_if(is_taken: Bool) -> Int {
  if is_taken { 200 } else { 400 }
}

// The server is restarted too, so that what's compared next has come from its disk.
fn World.pass_days(edit self, days: Int) {
  restart(days_later: days)
  @today += days
  @depot = signed_in("admin")
  @clients = names.map(name => signed_in(name))
}

fn World.adopt_swap(edit self, customer: Int) {
  today = @today
  swap = plain_van.cheapest_swap(@fleet(customer).map(hire => hire.plain), today) else return
  adopt_suggestion(@clients[customer])
  @edit_fleet(customer, vans => plain_van.adopt(edit vans, swap, today))
  fleet = @fleet(customer)
  @promises[customer].insert(0, Promise {
    swap,
    first: fleet[swap.first],
    second: fleet[swap.second],
  })
}

// It's the model's totals that are sent, so the server has to agree with those.
fn World.end_swap(edit self, customer: Int) {
  (today, was) = (@today, @fleet(customer).map(hire => hire.plain))
  (first, _, _) = plain_van.running_swaps(was, today).first() else return
  var now = copy was
  plain_van.swap_back_after(edit now, first, today, today)
  is_taken = plain_van.total_miles(now, today) == plain_van.total_miles(was, today)

  // Only days off can stand in the way.
  expect is_taken or was.any(van => not van.listed_bookings(today).is_empty())

  (before, after) = (plain_van.total_charge(was, today), plain_van.total_charge(now, today))
  shown = copy own_fleet(@clients[customer]).running_swaps[0]
  expect shown.cost_of_ending == after - before and shown.may_end == is_taken
  ending = Server.running_swaps.end(shown.id, Seen.of(Ending { before, after }))
  expect @clients[customer].post_call(ending).status() == status_if(is_taken)
  if is_taken {
    @edit_fleet(customer, vans => { vans = copy now })
  }
}

fn notices(promises: [Promise], last_days: [Int], today: Int) -> List<(Text, Text, Date, Date)> {
  var due = List<(Text, Text, Date, Date)>()
  for i, Promise { swap, first, second } in promises {
    vans = [first.van, second.van]
    is_swapped_again =
      promises[..i].any(later => vans.has(later.first.van) and vans.has(later.second.van))
    if last_days[i] < swap.last_day and today <= last_days[i] + 7 and not is_swapped_again {
      due.push((first.registration, second.registration, march(swap.last_day), march(last_days[i])))
    }
  }

  due
}

fn World.compare(self) {
  for customer, client in @clients {
    (shown, fleet) = (own_fleet(client), @fleet(customer))
    vans = fleet.map(hire => hire.plain)
    expect shown.vans.map(van => van.id) == fleet.map(hire => hire.id)
    expect shown.vans.map(van => (van.current_route, van.odometer, van.projected_miles, van.charge))
      == vans.map(
        van => (
          van.route(@today),
          van.latest().miles,
          van.miles_at_return(@today),
          van.charge(@today),
        )
      )
    expect shown.vans.map(van => van.swap_back.map(back => (some(back.own_route), back.last_day)))
      == vans.map(
        van => van.running_swap(@today)
          .map(swap => (van.route(swap.last_day), march(swap.last_day)))
      )
    expect shown.vans.map(van => van.swaps_back_tomorrow)
      == List.filled_by(vans.size, i => plain_van.swaps_back_tomorrow(vans, i, @today))
    expect shown.running_swaps.map(swap => (swap.first.van_id, swap.second.van_id, swap.last_day))
      == plain_van.running_swaps(vans, @today)
        .map(((i, j, day)) => (fleet[i].id, fleet[j].id, march(day)))
    expect shown.totals.charge == plain_van.total_charge(vans, @today)
    expect shown.past_swaps.map(swap => (swap.promised_last_day, swap.saving))
      == @promises[customer].map(it => (some(march(it.swap.last_day)), it.swap.saving))

    // Each swap is on both of its vans.
    stints = vans.flat_map(van => van.swaps).sorted_by(swap => -swap.number)
    expect shown.past_swaps.map(swap => swap.real_last_day)
      == stints.chunks(2).map(both => some(march(both[0].last_day)))
    expect shown.cut_short.map(it => (it.first, it.second, it.promised_last_day, it.real_last_day))
      == notices(@promises[customer], stints.chunks(2).map(both => both[0].last_day), @today)
    expect shown.suggestion.map(
      swap => (swap.first.van_id, swap.second.van_id, swap.last_day, swap.saving)
    )
      == plain_van.cheapest_swap(vans, @today).map(
        swap => (fleet[swap.first].id, fleet[swap.second].id, march(swap.last_day), swap.saving)
      )
  }

  :depot(overview) = @depot.send(Server.home.show()) else panic("they're staff")
  out = @hires.map(hire => hire.plain).filter(van => not van.is_closed())
  overruns =
    out.map(van => van.miles_at_return(@today) - van.terms.allowance).filter(over => over > 0)
  expect overview.totals.vans == out.size and overview.totals.vans_over == overruns.size
  expect overview.totals.miles_over == overruns.sum()
  expect overview.totals.charge == plain_van.total_charge(out, @today)
  expect overview.overdue == out.count(van => van.is_out() and van.terms.end_day < @today)
}

test "the server agrees with the plain model, whatever people do" (seed: u32) with scenarios {
  set_time_limit(5m)
  play(() => {
    (crust, (flo, florist)) = (bakery(), customer("flo", "Petal"))
    var rng = random.new(seed)
    var world = World {
      depot: crust.depot,
      clients: [crust.ann, flo],
      business_ids: [crust.business_id, florist],
    }

    for van in 0..van_count { world.hire_out(edit rng, van) }

    for _ in 0..step_count {
      i = rng.below(world.hires.size)
      if rng.below(6) == 0 {
        // Half of these vans are checked in first, so that they can be hired again.
        if rng.below(2) == 0 {
          world.apply(i, :read(more_miles: 50, days_ago: 0, kind: :final))
        }

        world.hire_out(edit rng, world.hires[i].van)

        // The new hire may stand in the way of one mending, and the old one of another.
        match rng.below(4) {
          0 => world.apply(i, :strike_final)
          1 => world.apply(world.hires.size - 1, :correct_handover(-1))
          else => {}
        }
      } else if rng.below(15) == 0 and world.hires.size > 1 {
        world.remove(i)
      } else {
        world.apply(i, draw_step(edit rng))
      }

      world.compare()
    }

    for hire in world.hires {
      listed = world.clients[hire.customer].send(Server.readings.list(hire.id))
      expect listed.map(it => (it.is_struck, Int(it.miles))).sorted()
        == (
          hire.plain.readings.map(it => (false, it.miles))
            + hire.plain.struck.map(it => (true, it.miles))
        ).sorted()
    }
  })
}
