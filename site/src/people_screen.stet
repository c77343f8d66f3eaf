// The staff's list of accounts. For anyone else the query is refused, and they get the error page.
import icons { Icon }
import extra/data_table
import widgets/menus
import ../../src/account
import ../../src/businesses
import ../../src/people { Person }
import ../../src/roles { Role }
import ./layout { Shell }
import ./people_forms { InviteDialog, LinkDialog }
import ./tables

view PeopleScreen() at "/people" in Shell {
  live everyone = await Server.people.list()
  live is_admin = await Server.account.is_admin()
  live customers = await Server.businesses.list()
  live columns = [
    tables.column("name", "Name"),
    tables.column("email", "Email"),
    tables.column("business", "Works for"),
    tables.short_column("role", "Role"),
    data_table.actions_column("Actions"),
  ]
  live table = data_table.table(@everyone, person => person.id, @columns, default_sort: "name")
  var is_inviting = false
  var linking_id: Text? = none

  <title>"People"</title>
  <header>
    <hgroup>
      <h1>"People"</h1>
      <p>"A member sees the vans of the business that you link them to. Staff see every van."</p>
    </hgroup>
    <button class="primary" on.click={@is_inviting = true}>"Invite someone"</button>
  </header>
  <data_table.DataTable table={@table} label="People">
    view cell(person, field) {
      match field {
        "business" => <Employer person={person}/>
        "role" => <RoleAndStatus person={person}/>
        "actions" => <PersonMenu
          person={person}
          is_admin={@is_admin}
          on.link={@linking_id = person.id}
        />
        else => "{@table.cell_text(person, field)}"
      }
    }
  </data_table.DataTable>
  if @is_inviting {
    <InviteDialog customers={@customers} is_admin={@is_admin} on.close={@is_inviting = false}/>
  }
  if @everyone.first_where(person => person.id == @linking_id) is some(person) {
    <LinkDialog person={person} customers={@customers} on.close={@linking_id = none}/>
  }
}

view Employer(person: Person) {
  if person.role != :member {
    "The depot"
  } else if person.business is some(business) {
    {business}
  } else {
    <span class="badge warning">"Not linked yet"</span>
  }
}

view RoleAndStatus(person: Person) {
  {person.role.name}
  if person.is_invited { ", invited" }
  if person.is_disabled { ", disabled" }
}

view PersonMenu(person: Person, is_admin: Bool, on.link) {
  if not person.may_change { return }
  <menus.Menu class="ghost icon small" aria-label="Manage {person.email}">
    view label() { <Icon name={icons.ellipsis}/> }
    if person.role == :member {
      <menus.MenuItem on.click={on.link()}>"Link to a business"</menus.MenuItem>
    }
    for role in Role.all.filter(it => is_admin and it != person.role) key role {
      <menus.MenuItem on.click={await Server.people.set_role(person.id, role)}>
        "Make {role.name}"
      </menus.MenuItem>
    }
    <menus.MenuItem on.click={await Server.people.set_disabled(person.id, not person.is_disabled)}>
      if person.is_disabled { "Enable" } else { "Disable" }
    </menus.MenuItem>
    if person.is_invited {
      <menus.MenuItem on.click={await Server.people.withdraw(person.id)}>
        "Withdraw invitation"
      </menus.MenuItem>
    }
  </menus.Menu>
}
