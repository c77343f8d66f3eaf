// What staff and admins do to other people's accounts. access.stet says who may change whose.
//
// Nothing here sets a password or an address, since whoever can do that can sign in as anyone, and
// read what's private to them. People choose their own passwords, by a link that's mailed to them.
import calls { Edit }
import fields
import server/backend { After, Staff, Tx }
import server/members
import server/password_reset
import ./access
import ./account { UserName }
import ./account_mail
import ./businesses
import ./roles { Role }
import ./state { database, Inviter, State }

// If the role went to whoever joined first, a stranger could take over a new server. If no admin
// can sign in, a new ADMIN_EMAIL adds another, who can then disable the old ones.
pub fn add_first_admin() {
  members.add_admin_from_env_with(
    "ADMIN_EMAIL",
    "ADMIN_PASSWORD",
    database,
    Role.admin.rank(),
    (draft, admin) => { draft.state.names.insert(admin.id, "Admin") },
  )
}

pub data Person {
  key id: Text,
  name: Text,
  email: Text,
  role: Role,
  business_id: Text?,
  business: Text?,
  is_invited: Bool,
  is_disabled: Bool,
  may_change: Bool,
}

pub Person is fields.Fields

export query list(staff: Staff) -> List<Person> {
  db = database.state()
  database.members().list().items.map(member => Person {
    id: member.id,
    name: account.name_of(db, member.id),
    email: member.name,
    role: roles.with_rank(member.role),
    business_id: db.contacts.get(member.id),
    business: db.contacts.get(member.id).map(id => businesses.name_of(db, id)),
    is_invited: member.invited,
    is_disabled: member.disabled,
    may_change: access.may_change_account(staff, member),
  })
}

// Adds a member, and mails them a link. Until they've used it, inviting them again sends a new one.
// Checking the mail settings needs a port, which a transaction can't use. So this returns `After`,
// and Invitation's `save` is the transaction.
export mutation invite(
  _: Staff,
  name: UserName,
  email: Text,
  role: Role,
  business_id: Text? = none,
) -> After<Invitation, ()> {
  account_mail.check_can_send()
  After(Invitation { name, email, role, business_id })
}

data Invitation { name: UserName, email: Text, role: Role, business_id: Text? }

Invitation is backend.Change {
  fn save(self, staff: Staff, edit db: State, edit tx: Tx) {
    if @role is not :member { access.check_may_give_roles(staff) }
    member = password_reset.invite(edit tx, @email, members.as_staff(staff), database)
    members.set_role(edit tx, member.id, @role.rank(), members.as_staff(staff), database)
    db.names.put(member.id, @name)
    db.inviters.put(member.id, Inviter { id: tx.user_id, rank: tx.role })

    // Even if that's none, to undo an earlier invitation's link.
    set_business(edit db, tx, member.id, @business_id)
  }
}

// Says whose vans a member may see. With none, they see nobody's.
export mutation link(
  _: Staff,
  edit db: State,
  edit tx: Tx,
  id: Text,
  business_id: Edit<Text?>,
) -> Text? {
  if not db.names.has(id) {
    fail calls.not_found("That person no longer has an account.")
  }

  chosen = business_id.over(db.contacts.get(id))
  set_business(edit db, tx, id, chosen)
  tx.withhold_stored_responses(id)  // Those may be about the business that they've left.
  chosen
}

fn set_business(edit db: State, tx: Tx, user_id: Str, business_id: Text?) {
  if business_id is some(id) {
    if access.works_for_depot(tx.members, user_id) {
      fail calls.invalid("Staff work for the depot, so they can't be linked to a business.")
    }

    businesses.check_exists(db, id)
    db.contacts.put(user_id, id)
  } else {
    db.contacts.remove(user_id)
  }
}

// Removes someone who hasn't accepted, which ends their link and frees their address.
export mutation withdraw(staff: Staff, edit db: State, edit tx: Tx, id: Text) {
  withdraw_invitation(staff, edit db, edit tx, id)
}

fn withdraw_invitation(staff: Staff, edit db: State, edit tx: Tx, id: Str) {
  members.withdraw_invitation(edit tx, id, members.as_staff(staff), database)
  db.names.remove(id)
  db.contacts.remove(id)
  db.inviters.remove(id)
}

// Any of them could be to another address of the sender's, and so let them back in.
fn withdraw_all_sent_by(staff: Staff, edit db: State, edit tx: Tx, sender_id: Str) {
  for (id, inviter) in db.inviters.all().to_list() {
    if inviter.id == sender_id { withdraw_invitation(staff, edit db, edit tx, id) }
  }
}

// Joining the staff ends a link. So does leaving it, since earlier releases let staff have one.
export mutation set_role(staff: Staff, edit db: State, edit tx: Tx, id: Text, role: Role) {
  access.check_may_give_roles(staff)
  if role is not :member or access.works_for_depot(tx.members, id) { db.contacts.remove(id) }
  is_demoted = access.is_demotion(tx.members, id, role)
  members.set_role(edit tx, id, role.rank(), members.as_staff(staff), database)
  if is_demoted { withdraw_all_sent_by(staff, edit db, edit tx, id) }
}

// For someone who has left. They're signed out and can't sign in, and their rows stay.
export mutation set_disabled(
  staff: Staff,
  edit db: State,
  edit tx: Tx,
  id: Text,
  is_disabled: Bool,
) {
  if is_disabled {
    members.disable(edit tx, id, members.as_staff(staff), database)
    withdraw_all_sent_by(staff, edit db, edit tx, id)
  } else {
    members.enable(edit tx, id, members.as_staff(staff), database)
  }
}
