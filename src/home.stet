// What each kind of person sees first.
import server/backend { User }
import ./access
import ./businesses
import ./state { State }

pub type Home = depot | customer(Text) | unlinked

export query show(user: User, db: State) -> Home {
  match access.as_user(db, user).standing {
    :depot => :depot
    :customer(business_id) => :customer(businesses.name_of(db, business_id))
    :unlinked => :unlinked
  }
}
