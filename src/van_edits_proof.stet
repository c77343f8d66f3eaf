// Proves that each way of editing a van keeps the store's rules for routes and swaps.
part of van_edits

// The change to this van keeps each of those rules. They build no list, so they're known to return,
// and a caller can use this claim in full.
pub spec fn is_lawful(before: State, after: State, id: Str, today: Date, is_depot: Bool) -> Bool {
  (some(was), some(now)) = (before.vans.row(id), after.vans.row(id)) else return false
  keeps_route_dates(inside(was), inside(now), today)
    and stays_in_step(before, after, id, today)
    and keeps_its_last_day(before, after, id, today, is_depot)
    and (not is_depot
      or inside(now).has_same_routes(inside(was))
      or only_cuts_a_swap_short(inside(was), inside(now), today))
}

pub spec fn changes_only_the_pair(before: State, after: State, hire: Hire) -> Bool {
  every id: Text {
    id == hire.id
      or id == hire.van.stints.last()?.partner_id
      or identical(after.vans.row(id), before.vans.row(id))
  }
}

// It's this customer's and on hire, and has the terms, the readings and the days off that it had.
pub spec fn keeps_its_hire(before: State, after: State, id: Str, business_id: Str) -> Bool {
  (some(was), some(now)) = (before.vans.row(id), after.vans.row(id)) else return false
  was.owner == business_id == now.owner
    and inside(was).stage() == :on_hire
    and identical(inside(now).terms, inside(was).terms)
    and identical(inside(now).odometer, inside(was).odometer)
    and identical(inside(now).days_off, inside(was).days_off)
}

// Only its terms and readings differ, and no new reading is dated after today.
pub spec fn is_with_same_routes(changed: Van, was: Van, today: Date) -> Bool {
  identical(changed, Van { ..was, terms: changed.terms, odometer: changed.odometer })
    and changed.odometer.latest().date <= max(today, was.odometer.latest().date)
}

// Only its current route differs.
pub spec fn is_altered(altered: Van, was: Van, today: Date) -> Bool {
  altered.keeps_the_rest_of(was, today)
    and altered.current_route(today) is not none
    and keeps_route_dates(was, altered, today)
    and (was.current_route_after(today) > today or altered.current_route_after(today) <= today)
}

pub spec fn may_cut_short(
  db: State,
  a: Hire,
  changed: Van,
  b: Hire,
  today: Date,
  last_day: Date,
) -> Bool {
  db.has_van(a.id, a.business_id, a.van)
    and db.has_van(b.id, a.business_id, b.van)
    and a.business_id == b.business_id
    and are_paired(a.id, a.van, b.id, b.van, today)
    and is_with_same_routes(changed, a.van, today)
    and last_day < a.van.route_after
    and (last_day == today or last_day == changed.out_until(today))
}

spec fn are_paired_or_free(a_id: Str, a: Van, b_id: Str, b: Van, today: Date) -> Bool {
  are_paired(a_id, a, b_id, b, today) or (not a.is_in_swap(today) and not b.is_in_swap(today))
}

pub proof fn pair_stays_in_step(
  before: State,
  after: State,
  a: Hire,
  b: Hire,
  new_a: Van,
  new_b: Van,
  today: Date,
) {
  require before.has_van(a.id, a.business_id, a.van) and before.has_van(b.id, a.business_id, b.van)
  require after.has_van(a.id, a.business_id, new_a) and after.has_van(b.id, a.business_id, new_b)
  require are_paired_or_free(a.id, a.van, b.id, b.van, today)
  require are_paired_or_free(a.id, new_a, b.id, new_b, today)
  claim stays_in_step(before, after, a.id, today) and stays_in_step(before, after, b.id, today)
}

// ## New readings or terms

proof fn carrying_on_is_lawful(before: State, after: State, hire: Hire, changed: Van, today: Date) {
  require before.has_van(hire.id, hire.business_id, hire.van)
  require after.has_van(hire.id, hire.business_id, changed)
    and after.vans.differs_only_at(before.vans, hire.id)
  require is_with_same_routes(changed, hire.van, today)
  require not changed.is_in_swap(today) or changed.route_after <= changed.out_until(today)
  claim is_lawful(before, after, hire.id, today, is_depot: true)
  claim is_lawful(before, after, hire.id, today, is_depot: false)

  if hire.van.running_swap(today) is some(stint)
      and before.vans.row(stint.partner_id) is some(row)
      and are_paired(hire.id, hire.van, stint.partner_id, inside(row), today) {
    partner = Hire { id: stint.partner_id, business_id: row.owner, van: inside(row) }
    prove are_paired(hire.id, changed, partner.id, partner.van, today)
    if row.owner == hire.business_id {
      pair_stays_in_step(before, after, hire, partner, changed, partner.van, today)
    }
  }

  prove stays_in_step(before, after, hire.id, today)
  prove keeps_route_dates(hire.van, changed, today)
}

proof fn one_is_cut_short(was: Van, changed: Van, now: Van, today: Date, last_day: Date) {
  require is_with_same_routes(changed, was, today)
    and was.is_in_swap(today)
    and was.route is not none
  require was.current_route_after(today) <= today <= last_day < was.route_after
  require identical(now, changed.with_swap_cut_short(today, last_day))
  claim keeps_route_dates(was, now, today)
  claim only_cuts_a_swap_short(was, now, today)
  claim now.stints != was.stints

  prove changed.without_swap_back(today).has_same_routes(was.without_swap_back(today))
  prove changed.running_swap(today) == was.running_swap(today)

  if was.route is some(own) {
    prove changed.without_swap_back(today)
      .with_route(own, last_day)
      .has_same_routes(was.without_swap_back(today).with_route(own, last_day))
  }
}

proof fn cutting_short_is_lawful(
  before: State,
  after: State,
  a: Hire,
  changed: Van,
  b: Hire,
  new_a: Van,
  new_b: Van,
  today: Date,
  last_day: Date,
) {
  require may_cut_short(before, a, changed, b, today, last_day)
  require identical(new_a, changed.with_swap_cut_short(today, last_day))
  require identical(new_b, b.van.with_swap_cut_short(today, last_day))
  require after.has_van(a.id, a.business_id, new_a) and after.has_van(b.id, a.business_id, new_b)
  claim is_lawful(before, after, a.id, today, is_depot: false)
    and is_lawful(before, after, b.id, today, is_depot: false)
  claim if last_day == changed.out_until(today) {
    is_lawful(before, after, a.id, today, is_depot: true)
      and is_lawful(before, after, b.id, today, is_depot: true)
  }

  one_is_cut_short(a.van, changed, new_a, today, last_day)
  one_is_cut_short(b.van, b.van, new_b, today, last_day)
  prove are_paired_or_free(a.id, new_a, b.id, new_b, today) by { cases last_day == today }
  pair_stays_in_step(before, after, a, b, new_a, new_b, today)
  prove new_a.stints.last() is some(of_a) and of_a.partner_id == b.id and of_a.last_day == last_day
  prove new_b.stints.last() is some(of_b) and of_b.partner_id == a.id and of_b.last_day == last_day
  prove new_a.out_until(today) == changed.out_until(today) and last_day <= new_b.out_until(today)
  prove new_a.stints.size == a.van.stints.size and new_b.stints.size == b.van.stints.size
  prove keeps_its_last_day(before, after, a.id, today, is_depot: false)
  prove keeps_its_last_day(before, after, b.id, today, is_depot: false)
  prove if last_day == changed.out_until(today) {
    keeps_its_last_day(before, after, a.id, today, is_depot: true)
  }

  prove if last_day == changed.out_until(today) {
    keeps_its_last_day(before, after, b.id, today, is_depot: true)
  }
}

// ## An altered route

proof fn passing_on_is_lawful(
  before: State,
  after: State,
  a: Hire,
  altered: Van,
  b: Hire,
  route: Route,
  today: Date,
) {
  require before.has_van(a.id, a.business_id, a.van) and before.has_van(b.id, a.business_id, b.van)
  require are_paired(a.id, a.van, b.id, b.van, today)
  require is_altered(altered, a.van, today) and altered.current_route(today) == route
  require after.has_van(a.id, a.business_id, altered)
  require after.has_van(b.id, a.business_id, b.van.with_own_route_corrected(route))
  claim is_lawful(before, after, a.id, today, is_depot: false)
  claim is_lawful(before, after, b.id, today, is_depot: false)

  new_b = b.van.with_own_route_corrected(route)
  prove are_paired(a.id, altered, b.id, new_b, today)
  prove keeps_route_dates(b.van, new_b, today)
  pair_stays_in_step(before, after, a, b, altered, new_b, today)
}

// ## New days off

proof fn rebooking_is_lawful(before: State, after: State, hire: Hire, changed: Van, today: Date) {
  require before.has_van(hire.id, hire.business_id, hire.van)
  require after.has_van(hire.id, hire.business_id, changed)
    and after.vans.differs_only_at(before.vans, hire.id)
  require identical(changed, Van { ..hire.van, days_off: changed.days_off })
  claim is_lawful(before, after, hire.id, today, is_depot: false)

  if hire.van.running_swap(today) is some(stint)
      and before.vans.row(stint.partner_id) is some(row)
      and row.owner == hire.business_id
      and are_paired(hire.id, hire.van, stint.partner_id, inside(row), today) {
    partner = Hire { id: stint.partner_id, business_id: row.owner, van: inside(row) }
    prove are_paired(hire.id, changed, partner.id, partner.van, today)
    pair_stays_in_step(before, after, hire, partner, changed, partner.van, today)
  }

  prove stays_in_step(before, after, hire.id, today)
  prove keeps_route_dates(hire.van, changed, today)
}
