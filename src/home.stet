// What each kind of person sees first.
import server/backend { Now, User }
import ./access
import ./depot_time
import ./fleets { Fleet }
import ./overview { Overview }
import ./state { State }

pub type Home = depot(Overview) | customer(Fleet) | unlinked

export query show(user: User, db: State, now: Now) -> Home {
  viewer = access.as_user(db, user)
  today = depot_time.today(now)
  match viewer.standing {
    :depot => :depot(overview.of_depot(db, viewer, today))
    :customer(business_id) => :customer(fleets.fleet_of(db, viewer, business_id, today))
    :unlinked => :unlinked
  }
}
