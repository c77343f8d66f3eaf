// What the server saves, and the rules that it follows. Rows are held in memory, and each change is
// synced to a log on disk before the reply is sent.
import time { Date }
import unicode
import server/members
import server/private_rows { Private }
import server/saved_state
import server/store
import ../share/route { Route }
import ./roles { Role }
import ./van { Van }
import ./van_rules

// A form shows the message that follows each `where`.
pub type UserName = Text
  where not it.is_blank() and it.char_count() <= 100, "Enter a name of up to 100 characters."

pub type BusinessName = Text
  where not it.is_blank() and it.char_count() <= 80, "Enter a name of up to 80 characters."

pub data Business { name: BusinessName }
pub data BusinessIndexes { name: store.Index<Text> }

pub BusinessIndexes is store.Indexes<Text, Business> {
  fn add_keys(edit self, _id: Text, business: Business) {
    @name.add_unique(unicode.name_key(business.name))
  }
}

// `open_plate` has only the hires that are still open.
pub data VanIndexes {
  business: store.Index<Text>,
  plate: store.Index<Text>,
  open_plate: store.Index<Text>,
}

pub VanIndexes is store.Indexes<Text, Private<Van>> {
  fn add_keys(edit self, _id: Text, stored: Private<Van>) {
    @business.add(stored.owner)
    van = stored.read_for_index(@plate)
    @plate.add(van.terms.plate_key())
    if van.stage() != :returned { @open_plate.add_unique(van.terms.plate_key()) }
  }
}

pub data SwappedVan { id: Text, registration: Text, new_route: Route }

// `saving` is in pence, as it was projected on that day.
pub data AdoptedSwap {
  date: Date,
  author_id: Text,
  first: SwappedVan,
  second: SwappedVan,
  saving: Int,
}

pub type State {
  // By user id. Show these to others, and not email addresses.
  pub names: store.Table<Text, UserName> = store.Table(),
  pub businesses: store.Table<Text, Business, store.InMemory, BusinessIndexes> = store.Table(),
  pub contacts: store.Table<Text, Text> = store.Table(),  // each user's business, by their ids

  // By the hire's id. A row's owner is the business that has hired the van.
  pub vans: store.Table<Text, Private<Van>, store.InMemory, VanIndexes> = store.Table(),
  pub swaps: store.Table<(Text, Text), Private<AdoptedSwap>> = store.Table(),  // by business and id
}

pub State is store.Tables

pub spec fn State.has_van(self, id: Str, business_id: Str, van: Van) -> Bool {
  @vans.row(id) is some(row) and row.owner == business_id and identical(inside(row), van)
}

pub fn State.put_van(edit self, id: Str, business_id: Str, take van: Van) {
  claim @has_van(id, business_id, van) and @vans.differs_only_at(old @vans, id)

  @vans.put(id, Private(business_id, van))
}

pub const database = saved_state.Database<State>.new()

// Users sign in with an email address that they've shown is theirs. Their session is in a cookie.
pub const store_options: saved_state.Options = saved_state.Options {
  members: members.Options {
    token_transport: :cookie,
    names: :confirmed_emails,
    // So that an admin who leaves can be removed by another. Any admin can then demote or disable
    // the rest, so say that in your README.
    top_role: Role.admin.rank(),
  },
}

pub State is saved_state.Stored {
  keeps_members = true
  keeps_jobs = true
  staff_role = Role.staff.rank()  // The lowest rank for an export that takes `Staff`.

  // This runs after every change, whichever mutation, job or sign-up made it. If a rule is broken,
  // nothing is saved.
  fn rules(before: State, after: State, edit tx: saved_state.Tx) {
    // A new table won't compile until it's listed here. Give it a rule, or write `name: _`.
    State { names, businesses, contacts, vans, swaps } = after
    is_depot = tx.role >= Role.staff.rank()
    employer = before.contacts.get(tx.user_id)

    only_own_name = names.all_changes(before.names, (member_id, _, _) => member_id == tx.user_id)
    tx.guard_rule("only staff can set someone else's name", is_depot or only_own_name)

    same_businesses = businesses.all_changes(before.businesses, (_, _, _) => false)
    kept_businesses =
      tx.keeps_rule("only the depot adds or renames a business", is_depot or same_businesses)
    proved require kept_businesses

    same_contacts = contacts.all_changes(before.contacts, (_, _, _) => false)
    kept_contacts =
      tx.keeps_rule("only the depot links someone to a business", is_depot or same_contacts)
    proved require kept_contacts

    own_vans = vans.all_changes(before.vans, (_, was, now) => {
      if was is none or now is none { return is_depot }
      was?.owner == now?.owner and (is_depot or was?.owner == employer)
    })

    kept_own_vans =
      tx.keeps_rule("a van stays with its customer, and no other can change it", own_vans)
    proved require kept_own_vans

    terms = is_depot or all_van_edits(before, after, (was, now) => {
      now.terms == was.terms and not van_rules.is_closed(now)
    })

    kept_terms = tx.keeps_rule("only the depot sets terms or confirms a final reading", terms)
    proved require kept_terms

    routes = not is_depot or all_van_edits(before, after, van_rules.has_same_routes)
    kept_routes = tx.keeps_rule("only its customer sets a van's route", routes)
    proved require kept_routes

    readings = all_van_edits(before, after, (was, now) => {
      van_rules.only_adds_a_reading(was, now)
        or (is_depot and van_rules.only_strikes_the_latest(was, now))
    })

    kept_readings =
      tx.keeps_rule("no reading is edited, and only the depot strikes one out", readings)
    proved require kept_readings

    removals = vans.all_changes(before.vans, (_, was, now) => {
      now is not none or (was is some(row) and inside(row).odometer.is_untouched())
    })

    kept_removals = tx.keeps_rule("a hire that has readings isn't removed", removals)
    proved require kept_removals

    closed_hires = vans.all_old_rows(before.vans, row => not van_rules.is_closed(inside(row)))
    kept_closed_hires =
      tx.keeps_rule("a hire never changes once its final reading is confirmed", closed_hires)
    proved require kept_closed_hires

    both_vans = swaps.all_changes(before.swaps, (_, was, now) => {
      was is none
        and now is some(row)
        and row.owner == employer
        and is_carried_out(before, after, row)
    })

    kept_both_vans = tx.keeps_rule(
      "a swap trades the routes of two of its customer's vans, and its record stays",
      both_vans,
    )
    proved require kept_both_vans

    saves_money = swaps.all_changes(before.swaps, (_, _, now) => {
      now is some(row) and lowers_the_charge(before, after, inside(row))
    })

    tx.guard_rule("a swap lowers its customer's projected charge", saves_money)
  }
}

// Only the rules may use this, as a claim in main.stet says.
fn inside<T>(stored: Private<T>) -> read T {
  stored.read(private_rows.read_as(stored.owner)) else panic("a row's owner can read it")
}

// Tests each van that was edited, as it was and as it is now.
fn all_van_edits(before: State, after: State, rule: fn(Van, Van) -> Bool) -> Bool {
  after.vans.all_changes(before.vans, (_, old_row, new_row) => {
    was = old_row else return true
    now = new_row else return true
    rule(inside(was), inside(now))
  })
}

fn is_carried_out(before: State, after: State, row: Private<AdoptedSwap>) -> Bool {
  (a, b) = (inside(row).first.id, inside(row).second.id)
  a != b
    and took_route(before, after, row.owner, a, b)
    and took_route(before, after, row.owner, b, a)
}

fn took_route(before: State, after: State, business_id: Str, taker_id: Str, giver_id: Str) -> Bool {
  taker = after.vans.get(taker_id) else return false
  giver = before.vans.get(giver_id) else return false
  giver.owner == business_id and inside(taker).route == inside(giver).route
}

fn lowers_the_charge(before: State, after: State, swap: AdoptedSwap) -> Bool {
  charge_of_both(after, swap) < charge_of_both(before, swap)
}

fn charge_of_both(db: State, swap: AdoptedSwap) -> Int {
  [swap.first.id, swap.second.id]
    .filter_map(id => db.vans.get(id))
    .sum(row => inside(row).projected_charge(swap.date))
}
