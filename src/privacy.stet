// Proves that asking about a van tells a user nothing of another customer's. Nothing calls this.
import server/backend { Now, User }
import ./readings
import ./roles { Role }
import ./state { State }
import ./van { Van }
import ./vans

// Adding, changing or removing another customer's hire makes no difference to what a user is sent
// for any van's screen, or to how they're refused.
pub fn van_screen_keeps_secret(
  edit db: State,
  user: User,
  now: Now,
  asked_id: Text,
  secret: Secret,
) -> ProofOnly<Bool> fails nothing {
  claim result

  if not secret.is_kept_from(db, user) { return proof_only(true) }
  before = outcome(() => vans.show(user, db, now, asked_id))
  secret.save(edit db)
  after = outcome(() => vans.show(user, db, now, asked_id))
  proof_only(identical(before, after))
}

// Nor does it to what they're sent when they ask for that hire's readings.
pub fn readings_keep_secret(edit db: State, user: User, secret: Secret) -> ProofOnly<Bool>
    fails nothing {
  claim result

  if not secret.is_kept_from(db, user) { return proof_only(true) }
  before = outcome(() => readings.list(user, db, secret.id))
  secret.save(edit db)
  after = outcome(() => readings.list(user, db, secret.id))
  proof_only(identical(before, after))
}

// A change to one of `owner`'s hires. With no van, it's removed.
pub data Secret { id: Text, owner: Text, van: Van? }

// This doesn't ask access.stet, or a mistake there would change the rule along with the code.
fn Secret.is_kept_from(self, db: State, user: User) -> Bool {
  user.role < Role.staff.rank()
    and db.contacts.get(user.id) != @owner
    and (db.vans.get(@id)?.owner else @owner) == @owner
}

fn Secret.save(self, edit db: State) {
  if @van is some(van) { db.put_van(@id, @owner, van) } else { db.vans.remove(@id) }
}

type Outcome<T, E> = replied(T) | refused(E)

fn outcome<T, E>(query: fn() -> T fails E) -> Outcome<T, E> {
  :replied(query() catch refusal { return :refused(refusal) })
}
