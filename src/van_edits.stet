// Saving a hire's new readings, terms, route or days off. Its van may be in a running swap, so
// these keep the other van in step. A handover's miles and an ended hire have no bearing on a swap,
// so their corrections are saved directly.
import calls
import time { Date }
import ../share/route { Route }
import ./access { Hire, Viewer }
import ./days_off { DaysOff }
import ./running_rules { keeps_its_last_day, stays_in_step }
import ./state { State, inside }
import ./van { Van, are_paired }
import ./van_rules { keeps_route_dates, only_cuts_a_swap_short, only_rebooks_days_to_come }

part van_edits_proof

// Saves a hire whose readings or terms have changed. A swap can't outlast either of its vans, so
// that may cut it short for both.
pub fn save_hire(edit db: State, viewer: Viewer, hire: Hire, changed: Van, today: Date) {
  proved require db.has_van(hire.id, hire.business_id, hire.van)
    and is_with_same_routes(changed, hire.van, today)
  claim if succeeds {
    db.vans.row(hire.id) is some(row)
      and row.owner == hire.business_id
      and identical(inside(row).terms, changed.terms)
      and identical(inside(row).odometer, changed.odometer)
      and identical(inside(row).days_off, changed.days_off)
      and is_lawful(old db, db, hire.id, today, is_depot: true)
      and is_lawful(old db, db, hire.id, today, is_depot: false)
  }

  claim changes_only_the_pair(old db, db, hire)
  claim if succeeds and hire.van.stints.last() is some(stint) and stint.partner_id != hire.id {
    identical(db.vans.row(stint.partner_id), (old db).vans.row(stint.partner_id))
      or (keeps_its_hire(old db, db, stint.partner_id, hire.business_id)
        and is_lawful(old db, db, stint.partner_id, today, is_depot: true)
        and is_lawful(old db, db, stint.partner_id, today, is_depot: false))
  }

  last_day = changed.out_until(today)
  spec saved = db
  if changed.running_swap(today) is some(stint) and last_day < stint.last_day {
    cut_short(edit db, hire, changed, partner_of(db, viewer, hire, today), today, last_day)
  } else {
    db.put_van(hire.id, hire.business_id, changed)
    proof carrying_on_is_lawful(saved, db, hire, changed, today)
  }
}

// Saves a hire whose current route has been changed or corrected. If that's another van's, it will
// return to it as altered.
pub fn save_route(edit db: State, viewer: Viewer, hire: Hire, altered: Van, today: Date) {
  proved require db.has_van(hire.id, hire.business_id, hire.van)
    and is_altered(altered, hire.van, today)
  claim if succeeds {
    db.has_van(hire.id, hire.business_id, altered)
      and is_lawful(old db, db, hire.id, today, is_depot: false)
  }

  claim changes_only_the_pair(old db, db, hire)
  claim if succeeds and hire.van.stints.last() is some(stint) and stint.partner_id != hire.id {
    identical(db.vans.row(stint.partner_id), (old db).vans.row(stint.partner_id))
      or (hire.van.is_in_swap(today)
        and keeps_its_hire(old db, db, stint.partner_id, hire.business_id)
        and is_lawful(old db, db, stint.partner_id, today, is_depot: false))
  }

  spec saved = db
  if hire.van.is_in_swap(today) and altered.current_route(today) is some(route) {
    partner = partner_of(db, viewer, hire, today)
    db.put_both(hire, altered, partner, partner.van.with_own_route_corrected(route))
    proof passing_on_is_lawful(saved, db, hire, altered, partner, route, today)
  } else {
    db.put_van(hire.id, hire.business_id, altered)
  }
}

// Any running swap carries on, and its other van doesn't change.
pub fn save_days_off(edit db: State, hire: Hire, days_off: DaysOff, today: Date) {
  proved require db.has_van(hire.id, hire.business_id, hire.van)
  proved require only_rebooks_days_to_come(hire.van, Van { ..hire.van, days_off }, today)
  claim db.has_van(hire.id, hire.business_id, Van { ..hire.van, days_off })
    and db.vans.differs_only_at((old db).vans, hire.id)
  claim is_lawful(old db, db, hire.id, today, is_depot: false)

  spec saved = db
  db.put_van(hire.id, hire.business_id, Van { ..hire.van, days_off })
  proof rebooking_is_lawful(saved, db, hire, Van { ..hire.van, days_off }, today)
}

// ## Both vans of a running swap

// The other van of a running swap. They're only out of step if the server's clock has been put
// back.
pub fn partner_of(db: State, viewer: Viewer, hire: Hire, today: Date) -> Hire {
  claim if succeeds {
    db.has_van(result.id, hire.business_id, result.van)
      and result.business_id == hire.business_id
      and result.van.stage() == :on_hire
      and are_paired(hire.id, hire.van, result.id, result.van, today)
  }

  stint = hire.van.running_swap(today) else panic("only a van in a running swap has a partner")
  partner = access.hire(db, viewer, stint.partner_id)
  if partner.business_id != hire.business_id
      or not are_paired(hire.id, hire.van, partner.id, partner.van, today) {
    fail calls.invalid(
      "This swap has changes dated after today, so the server's clock must be wrong."
    )
  }

  partner
}

// `changed` is the first van, with any new readings or terms.
pub fn cut_short(edit db: State, a: Hire, changed: Van, b: Hire, today: Date, last_day: Date) {
  proved require may_cut_short(db, a, changed, b, today, last_day)
  claim db.has_van(a.id, a.business_id, changed.with_swap_cut_short(today, last_day))
  claim db.has_van(b.id, a.business_id, b.van.with_swap_cut_short(today, last_day))
  claim every id: Text {
    id == a.id or id == b.id or identical(db.vans.row(id), (old db).vans.row(id))
  }

  claim is_lawful(old db, db, a.id, today, is_depot: false)
    and is_lawful(old db, db, b.id, today, is_depot: false)
  claim if last_day == changed.out_until(today) {
    is_lawful(old db, db, a.id, today, is_depot: true)
      and is_lawful(old db, db, b.id, today, is_depot: true)
  }

  (new_a, new_b) =
    (changed.with_swap_cut_short(today, last_day), b.van.with_swap_cut_short(today, last_day))
  spec saved = db
  db.put_both(a, new_a, b, new_b)
  proof cutting_short_is_lawful(saved, db, a, changed, b, new_a, new_b, today, last_day)
}
