// Who may see and do what. Queries and mutations get their rows from these functions, and don't
// test the user themselves. The store's rules do, on purpose, so that a slip here is still caught.
import calls
import server/backend { Staff, Tx, User }
import server/members { Member, Members }
import server/private_rows { Private }
import ./plate_rules
import ./roles { Role }
import ./state { AdoptedSwap, State }
import ./swap_rules
import ./van { Van }

// A customer's standing has their business's id.
pub type Standing = depot | customer(Text) | unlinked

// Who is asking. Only this module can make one, so an export can't ask as someone else.
pub check Viewer { pub readonly standing: Standing }

pub fn Viewer.is_depot(self) -> Bool { @standing == :depot }

pub fn Viewer.may_plan(self) -> Bool { not @is_depot() }

pub spec fn Viewer.may_see(self, business_id: Str) -> Bool {
  @standing == :depot or (@standing is :customer(id) and id == business_id)
}

pub fn as_user(db: State, user: User) -> Viewer { viewer_for(db, user.id, user.role) }

// A mutation goes by its Tx, since that's who `State.rules` judges the change by.
pub fn as_author(db: State, tx: Tx) -> Viewer { viewer_for(db, tx.user_id, tx.role) }

// What a customer plans for their own vans, and what the depot is told if it tries to.
pub table Planning | refusal: Str {
  routes           | "Only the customer can change their vans' routes."
  days_off         | "Only the customer can book or cancel their vans' days off the road."
}

pub fn as_planner(db: State, tx: Tx, planning: Planning) -> Viewer {
  viewer = as_author(db, tx)
  if not viewer.may_plan() { fail calls.forbidden(planning.refusal) }
  viewer
}

// Only an admin can reopen a hire, by striking out its final reading.
fn may_reopen(rank: Int) -> Bool { ranks_as(rank, :admin) }

pub fn as_reopener(db: State, tx: Tx) -> Viewer {
  if not may_reopen(tx.role) {
    fail calls.forbidden("Only an admin can strike out a final reading.")
  }

  as_author(db, tx)
}

// Only the server can make a Staff, so having one is the check.
pub fn as_depot(_: Staff) -> Viewer { Viewer { standing: :depot } }

// Staff act for the depot, even if an earlier release left them linked to a business.
fn viewer_for(db: State, user_id: Str, role: Int) -> Viewer {
  claim (result.standing == :depot) == (role >= Role.staff.rank())
  claim if result.standing is :customer(business_id) { db.contacts.row(user_id) == business_id }
  claim if result.standing == :unlinked { db.contacts.row(user_id) is none }

  if ranks_as(role, :staff) { return Viewer { standing: :depot } }
  business_id = db.contacts.get(user_id) else return Viewer { standing: :unlinked }
  Viewer { standing: :customer(business_id) }
}

// Returns none if the row is another customer's.
pub fn look_inside<T>(viewer: Viewer, stored: Private<T>) -> read T? {
  from stored

  claim (result is not none) == viewer.may_see(stored.owner)

  match viewer.standing {
    :depot => stored.read(private_rows.read_as(stored.owner))
    :customer(business_id) => stored.read(private_rows.read_as(business_id))
    :unlinked => none
  }
}

// ## Accounts

// Whether someone of this rank has that role, or a higher one.
pub fn ranks_as(rank: Int, role: Role) -> Bool { rank >= role.rank() }

pub fn works_for_depot(everyone: Members, id: Str) -> Bool {
  everyone.get(id) is some(member) and ranks_as(member.role, :staff)
}

pub fn is_demotion(everyone: Members, id: Str, new_role: Role) -> Bool {
  everyone.get(id) is some(member) and new_role.rank() < member.role
}

pub fn check_may_give_roles(staff: Staff) {
  if not ranks_as(staff.role, :admin) { fail calls.forbidden("You aren't allowed to do that.") }
}

// Staff can change those of a lower rank, and admins can also demote or disable each other. Nobody
// can change their own account, so an admin is always left. server/members enforces this.
pub fn may_change_account(staff: Staff, member: Member) -> Bool {
  member.role < staff.role
    or (member.role == staff.role and ranks_as(staff.role, :admin) and member.id != staff.id)
}

// ## Hires

pub data Hire { id: Text, business_id: Text, van: Van }

// Another customer's van gets the same answer as one that doesn't exist.
pub fn hire(db: State, viewer: Viewer, id: Str) -> Hire {
  claim succeeds == (db.vans.row(id) is some(row) and viewer.may_see(row.owner))
  claim if succeeds {
    result.id == id and db.has_van(id, result.business_id, result.van)
  }

  if db.vans.get(id) is some(stored) and look_inside(viewer, stored) is some(van) {
    return Hire { id, business_id: stored.owner, van }
  }

  fail calls.not_found("We can't find that van.")
}

pub fn hire_to_change(db: State, viewer: Viewer, id: Str) -> Hire {
  claim if succeeds {
    result.id == id
      and db.has_van(id, result.business_id, result.van)
      and viewer.may_see(result.business_id)
  }

  found = hire(db, viewer, id)
  if found.van.stage() == :returned {
    fail calls.invalid("This van's final reading has been confirmed, so its hire can't change.")
  }

  found
}

// They're all one customer's, and none comes twice.
pub spec fn are_one_fleet(hires: [Hire]) -> Bool {
  every j in 0..hires.size {
    every i in 0..j {
      hires[i].business_id == hires[j].business_id and hires[i].id != hires[j].id
    }
  }
}

// In the order that they were opened.
pub fn hires_of(db: State, viewer: Viewer, business_id: Str) -> List<Hire> {
  claim if succeeds { are_one_fleet(result) }

  // They're that customer's saved vans, and none is left out.
  claim if succeeds {
    every found in result {
      found.business_id == business_id and db.has_van(found.id, business_id, found.van)
    }
  }

  claim if succeeds {
    every id: Text {
      if db.vans.row(id)?.owner == business_id {
        any found in result { found.id == id }
      }
    }
  }

  db.vans.all_with_key(it => it.business, business_id).keys().map(id => hire(db, viewer, id))
}

// Only the depot can read them all, so this refuses anyone who can't.
pub fn open_hires(db: State, viewer: Viewer) -> List<Hire> {
  db.vans.all_by(it => it.open_plate).keys().map(id => hire(db, viewer, id))
}

pub fn all_hires(db: State, staff: Staff) -> List<Hire> {
  db.vans.all().keys().map(id => hire(db, as_depot(staff), id))
}

// Every hire of one van, whoever the customer was, so this too refuses anyone who can't read them.
pub fn hires_with_plate(db: State, viewer: Viewer, plate_key: Str) -> List<Hire> {
  claim if succeeds {
    every id: Text {
      if db.vans.rows_with(it => it.plate, plate_key).get(id) is some(row) {
        any found in result { found.id == id and identical(found.van, state.inside(row)) }
      }
    }
  }

  db.vans.all_with_key(it => it.plate, plate_key).keys().map(id => hire(db, viewer, id))
}

pub fn has_later_hire(db: State, viewer: Viewer, ended: Hire) -> Bool {
  claim if succeeds and not result { plate_rules.has_no_later_hire(db, ended.id, ended.van) }

  hires_with_plate(db, viewer, ended.van.terms.plate_key())
    .any(other => plate_rules.is_later(other.id, other.van, ended.id, ended.van))
}

// What a van's screen offers. Each mutation makes its own checks, so that it can say why not.
pub data VanPermissions {
  set_route: Bool,
  book: Bool,
  cancel_booking: Bool,
  manage: Bool,  // change its terms, correct its handover or check it in
  strike_latest: Bool,
  strike_final: Bool,
  remove: Bool,
}

pub fn van_permissions(db: State, user: User, hired: Hire) -> VanPermissions {
  (viewer, van) = (as_user(db, user), hired.van)
  is_open = van.stage() != :returned
  manage = is_open and viewer.is_depot()
  VanPermissions {
    set_route: is_open and viewer.may_plan(),
    book: van.stage() == :on_hire and viewer.may_plan(),
    cancel_booking: is_open and viewer.may_plan(),
    manage,
    strike_latest: manage and van.odometer.readings.size > 1,
    strike_final: not is_open and may_reopen(user.role) and not has_later_hire(db, viewer, hired),
    remove: manage and van.odometer.has_only_handover() and not has_been_swapped(db, viewer, hired),
  }
}

// ## Swaps

// Newest first, each with its id.
pub fn swaps_of(db: State, viewer: Viewer, business_id: Str) -> List<(Text, AdoptedSwap)> {
  var found = List<(Text, AdoptedSwap)>()
  for row in db.swaps.all().under(business_id).reversed() {
    stored = row.value()
    if look_inside(viewer, stored) is some(swap) { found.push((row.key().1, swap)) }
  }

  found
}

// Another customer's swap gets the same answer as one that doesn't exist.
pub fn own_swap(db: State, viewer: Viewer, id: Str) -> AdoptedSwap {
  claim if succeeds {
    viewer.standing is :customer(business_id)
      and db.swaps.row((business_id, id)) is some(row)
      and identical(state.inside(row), result)
  }

  if viewer.standing is :customer(business_id)
      and db.swaps.get((business_id, id)) is some(stored)
      and look_inside(viewer, stored) is some(swap) {
    return swap
  }

  fail calls.not_found("We can't find that swap.")
}

pub fn has_been_swapped(db: State, viewer: Viewer, hired: Hire) -> Bool {
  claim if viewer.is_depot() {
    result != swap_rules.was_never_swapped(db, hired.business_id, hired.id)
  }

  db.swaps.all().under(hired.business_id).keys().any(key => {
    db.swaps.get(key) is some(stored)
      and look_inside(viewer, stored) is some(swap)
      and (swap.first.id == hired.id or swap.second.id == hired.id)
  })
}
