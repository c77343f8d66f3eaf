// What the server saves, and the rules that it follows. Rows are held in memory, and each change is
// synced to a log on disk before the reply is sent.
import time { Date }
import unicode
import server/members
import server/private_rows { Private }
import server/saved_state
import server/store
import ../share/route { Route }
import ./access { Hire }
import ./people_rules
import ./plate_rules
import ./roles { Role }
import ./running_rules
import ./swap_rules
import ./van { Van }
import ./van_rules

// A form shows the message that follows each `where`.
pub type UserName = Text
  where not it.is_blank() and it.char_count() <= 100, "Enter a name of up to 100 characters."

pub type BusinessName = Text
  where not it.is_blank() and it.char_count() <= 80, "Enter a name of up to 80 characters."

pub data Business { name: BusinessName }

// Names that differ only in case, width, spacing or what can't be seen have the same key.
pub fn Business.name_key(self) -> Text {
  var visible = ""
  for c in unicode.nfkc(@name).chars {
    if not unicode.is_default_ignorable(c) { visible.push_char(c) }
  }

  unicode.name_key(unicode.words(visible).join(" "))
}

// The key isn't unique, since two names that an earlier release saved may share one.
pub data BusinessIndexes { name: store.Index<Text> }

pub BusinessIndexes is store.Indexes<Text, Business> {
  fn add_keys(edit self, _id: Text, business: Business) { @name.add(business.name_key()) }
}

// `open_plate` has only the hires that are still open.
pub data VanIndexes {
  business: store.Index<Text>,
  plate: store.Index<Text>,
  open_plate: store.Index<Text>,
}

pub VanIndexes is store.Indexes<Text, Private<Van>> {
  fn add_keys(edit self, _id: Text, stored: Private<Van>) {
    @business.add(stored.owner)
    van = stored.read_for_index(@plate)
    @plate.add(van.terms.plate_key())
    if van.stage() != :returned { @open_plate.add_unique(van.terms.plate_key()) }
  }
}

pub data SwappedVan { id: Text, registration: Text, new_route: Route }

// `saving` is in pence, and it and `last_day` are as they were promised on that day. Each van's
// `Stint` has the real last day. An earlier release's swaps have neither, and are for good.
pub data AdoptedSwap {
  date: Date,
  author_id: Text,
  first: SwappedVan,
  second: SwappedVan,
  saving: Int,
  last_day: Date? = none,
}

// Whoever sent an invitation last, and the rank that they had then.
pub data Inviter { id: Text, rank: Int }

pub type State {
  // By user id. Show these to others, and not email addresses.
  pub names: store.Table<Text, UserName> = store.Table(),
  pub businesses: store.Table<Text, Business, store.InMemory, BusinessIndexes> = store.Table(),
  pub contacts: store.Table<Text, Text> = store.Table(),  // each user's business, by their ids

  // By the id of someone who has yet to accept. An earlier release's invitations have no row.
  pub inviters: store.Table<Text, Inviter> = store.Table(),

  // By the hire's id. A row's owner is the business that has hired the van.
  pub vans: store.Table<Text, Private<Van>, store.InMemory, VanIndexes> = store.Table(),
  pub swaps: store.Table<(Text, Text), Private<AdoptedSwap>> = store.Table(),  // by business and id
}

pub State is store.Tables

pub spec fn State.has_van(self, id: Str, business_id: Str, van: Van) -> Bool {
  @vans.row(id) is some(row) and row.owner == business_id and identical(inside(row), van)
}

pub fn State.put_van(edit self, id: Str, business_id: Str, take van: Van) {
  claim @has_van(id, business_id, van) and @vans.differs_only_at(old @vans, id)

  @vans.put(id, Private(business_id, van))
}

pub fn State.put_both(edit self, a: Hire, new_a: Van, b: Hire, new_b: Van) {
  proved require a.id != b.id
  claim @has_van(a.id, a.business_id, new_a) and @has_van(b.id, b.business_id, new_b)
  claim every id: Text {
    id == a.id or id == b.id or identical(@vans.row(id), (old @vans).row(id))
  }

  @put_van(a.id, a.business_id, new_a)
  @put_van(b.id, b.business_id, new_b)
}

pub fn State.add_van(edit self, id: Str, business_id: Str, take van: Van) {
  claim @has_van(id, business_id, van) and @vans.differs_only_at(old @vans, id)
  claim (old @vans).row(id) is none

  @vans.insert(id, Private(business_id, van))
}

pub fn State.add_swap(edit self, id: Str, business_id: Str, take swap: AdoptedSwap) {
  claim @swaps.row((business_id, id)) is some(row)
    and row.owner == business_id
    and identical(inside(row), swap)
  claim @swaps.differs_only_at(old @swaps, (business_id, id))
    and (old @swaps).row((business_id, id)) is none

  @swaps.insert((business_id, id), Private(business_id, swap))
}

pub const database = saved_state.Database<State>.new()

// Users sign in with an email address that they've shown is theirs. Their session is in a cookie.
pub const store_options: saved_state.Options = saved_state.Options {
  members: members.Options {
    token_transport: :cookie,
    names: :confirmed_emails,
    // Admins can demote or disable each other, so that one who leaves can be removed.
    top_role: Role.admin.rank(),
  },
}

pub State is saved_state.Stored {
  keeps_members = true
  keeps_jobs = true
  staff_role = Role.staff.rank()  // The lowest rank for an export that takes `Staff`.

  // This runs after every change, whichever mutation, job or sign-up made it. If a rule is broken,
  // nothing is saved.
  fn rules(before: State, after: State, edit tx: saved_state.Tx) {
    // A new table won't compile until it's listed here. Give it a rule in one of the files below.
    State { names: _, businesses: _, contacts: _, inviters: _, vans: _, swaps: _ } = after

    people_rules.keep_own_names(before, after, edit tx)
    people_rules.keep_businesses(before, after, edit tx)
    people_rules.keep_links(before, after, edit tx)
    people_rules.keep_invitations_backed(before, after, edit tx)
    van_rules.keep_to_roles(before, after, edit tx)
    van_rules.keep_history(before, after, edit tx)
    van_rules.keep_to_the_calendar(before, after, edit tx)
    van_rules.keep_days_off(before, after, edit tx)
    plate_rules.keep_hires_in_turn(before, after, edit tx)
    swap_rules.keep_swaps_fair(before, after, edit tx)
    swap_rules.keep_swapped_hires(before, after, edit tx)
    running_rules.keep_swaps_in_step(before, after, edit tx)

    // Only a function that has a `proved require` of its own passes those of the calls above on to
    // its callers. So this line is what has each rule proved of every mutation.
    proved require true
  }
}

// Only the rules may use this, as a claim in main.stet says.
pub fn inside<T>(stored: Private<T>) -> read T {
  stored.read(private_rows.read_as(stored.owner)) else panic("a row's owner can read it")
}
