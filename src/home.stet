// What each kind of person sees first.
import server/backend { Now, User }
import ./access
import ./depot_time
import ./fleets { Fleet }
import ./overview { Overview }
import ./roles { Role }
import ./state { State }

pub type Home = depot(Overview) | customer(Fleet) | unlinked

export query show(user: User, db: State, now: Now) -> Home {
  // Only staff are sent every van. A customer is sent the fleet of the business they're linked to.
  claim if succeeds {
    match result {
      :depot(_) => user.role >= Role.staff.rank()
      :customer(fleet) => db.contacts.row(user.id) is some(business_id)
        and fleet.is_of(db, business_id, depot_time.today(now))
      :unlinked => user.role < Role.staff.rank() and db.contacts.row(user.id) is none
    }
  }

  viewer = access.as_user(db, user)
  today = depot_time.today(now)
  match viewer.standing {
    :depot => :depot(overview.of_depot(db, viewer, today))
    :customer(business_id) => :customer(fleets.fleet_of(db, viewer, business_id, today))
    :unlinked => :unlinked
  }
}
