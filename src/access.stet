// Who may see and do what. Queries and mutations get their rows from these functions, and don't
// test the user themselves.
import server/backend { User }
import ./roles { Role }
import ./state { State }

// A customer's standing has their business's id.
pub type Standing = depot | customer(Text) | unlinked

// Staff act for the depot, even if they were once linked to a business.
pub fn standing(db: State, user: User) -> Standing {
  if user.role >= Role.staff.rank() { return :depot }
  :customer(db.contacts.get(user.id) else return :unlinked)
}
