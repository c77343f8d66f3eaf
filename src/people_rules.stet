// How people, their businesses and their invitations may change. `State.rules` runs these after
// every change.
import server/saved_state { Tx }
import ./roles { Role }
import ./state { State }

pub fn keep_own_names(before: State, after: State, edit tx: Tx) {
  is_depot = tx.role >= Role.staff.rank()

  only_own_name =
    after.names.all_changes(before.names, (member_id, _, _) => member_id == tx.user_id)
  tx.guard_rule("only staff can set someone else's name", is_depot or only_own_name)
}

pub fn keep_businesses(before: State, after: State, edit tx: Tx) {
  is_depot = tx.role >= Role.staff.rank()

  same_businesses = after.businesses.all_changes(before.businesses, (_, _, _) => false)
  kept_businesses =
    tx.keeps_rule("only the depot adds or renames a business", is_depot or same_businesses)
  proved require kept_businesses

  distinct_names = after.businesses.all_new_values(
    before.businesses,
    business => business.name_key(),
    key => after.businesses.count_by(it => it.name, key) == 1,
  )
  tx.guard_rule("a business isn't given another's name", distinct_names)
}

pub fn keep_links(before: State, after: State, edit tx: Tx) {
  is_depot = tx.role >= Role.staff.rank()

  same_contacts = after.contacts.all_changes(before.contacts, (_, _, _) => false)
  kept_contacts =
    tx.keeps_rule("only the depot links someone to a business", is_depot or same_contacts)
  proved require kept_contacts

  // A link that staff had would give them that customer's vans once they were demoted.
  links_members = after.contacts.all_changes(before.contacts, (member_id, _, business_id) => {
    member = tx.members.get(member_id) else return true
    business_id is none or member.role < Role.staff.rank()
  })

  tx.guard_rule("staff aren't linked to a business", links_members)

  unlinks_staff =
    tx.members.new_roles().all(it => it.role < Role.staff.rank() or not after.contacts.has(it.id))
  tx.guard_rule("someone who is made staff loses their link", unlinks_staff)
}

pub fn keep_invitations_backed(before: State, after: State, edit tx: Tx) {
  is_recorded = after.inviters.all_changes(before.inviters, (invited_id, _, now) => match now {
    some(inviter) => inviter.id == tx.user_id and inviter.rank == tx.role
    none => tx.members.get(invited_id)?.invited != true
  })

  tx.guard_rule("an invitation names its sender until it's accepted or withdrawn", is_recorded)

  // Disabling someone changes no row, so this has to look at them all.
  is_backed = after.inviters.all().values().all(inviter => {
    tx.members.get(inviter.id) is some(sender)
      and not sender.disabled
      and sender.role >= inviter.rank
  })

  tx.guard_rule("no invitation outlasts its sender's being disabled or demoted", is_backed)
}
