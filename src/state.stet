// What the server saves, and the rules that it follows. Rows are held in memory, and each change is
// synced to a log on disk before the reply is sent.
import unicode
import server/members
import server/saved_state
import server/store
import ./roles { Role }

// A form shows the message that follows each `where`.
pub type UserName = Text
  where not it.is_blank() and it.char_count() <= 100, "Enter a name of up to 100 characters."

pub type BusinessName = Text
  where not it.is_blank() and it.char_count() <= 80, "Enter a name of up to 80 characters."

pub data Business { name: BusinessName }
pub data BusinessIndexes { name: store.Index<Text> }

pub BusinessIndexes is store.Indexes<Text, Business> {
  fn add_keys(edit self, _id: Text, business: Business) {
    @name.add_unique(unicode.name_key(business.name))
  }
}

pub type State {
  // By user id. Show these to others, and not email addresses.
  pub names: store.Table<Text, UserName> = store.Table(),
  pub businesses: store.Table<Text, Business, store.InMemory, BusinessIndexes> = store.Table(),
  pub contacts: store.Table<Text, Text> = store.Table(),  // each user's business, by their ids
}

pub State is store.Tables

pub const database = saved_state.Database<State>.new()

// Users sign in with an email address that they've shown is theirs. Their session is in a cookie.
pub const store_options: saved_state.Options = saved_state.Options {
  members: members.Options {
    token_transport: :cookie,
    names: :confirmed_emails,
    // So that an admin who leaves can be removed by another. Any admin can then demote or disable
    // the rest, so say that in your README.
    top_role: Role.admin.rank(),
  },
}

pub State is saved_state.Stored {
  keeps_members = true
  keeps_jobs = true
  staff_role = Role.staff.rank()  // The lowest rank for an export that takes `Staff`.

  // This runs after every change, whichever mutation, job or sign-up made it. If a rule is broken,
  // nothing is saved.
  fn rules(before: State, after: State, edit tx: saved_state.Tx) {
    // A new table won't compile until it's listed here. Give it a rule, or write `name: _`.
    State { names, businesses, contacts } = after
    is_depot = tx.role >= Role.staff.rank()

    only_own_name = names.all_changes(before.names, (member_id, _, _) => member_id == tx.user_id)
    tx.guard_rule("only staff can set someone else's name", is_depot or only_own_name)

    same_businesses = businesses.all_changes(before.businesses, (_, _, _) => false)
    tx.guard_rule("only the depot adds or renames a business", is_depot or same_businesses)

    same_contacts = contacts.all_changes(before.contacts, (_, _, _) => false)
    tx.guard_rule("only the depot links someone to a business", is_depot or same_contacts)
  }
}
