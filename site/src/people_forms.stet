// Inviting someone, and saying which business they work for.
import editing { Draft }
import widgets/toasts
import ../../src/businesses { ListedBusiness }
import ../../src/people { Person }
import ../../src/roles { Role }
import ./forms { Field, FormButtons, FormDialog }

pub view InviteDialog(customers: [ListedBusiness], is_admin: Bool, on.close) {
  <FormDialog title="Send an invitation" on.close={on.close()}>
    <form
      on.submit={
        await Server.people.invite(form)
        toasts.show("Their invitation is on its way.", kind: :success)
        on.close()
      }
    >
      <Field label="Their name" name="name" required autocomplete="off"/>
      <Field label="Their email" name="email" type="email" required autocomplete="off"/>
      <label>
        "Their business"
        <select name="business_id"><BusinessOptions customers={customers}/></select>
      </label>
      <label>
        "Their role"
        <select name="role">
          for role in Role.all.filter(it => is_admin or it is :member) key role {
            <option value={role}>{role.name}</option>
          }
        </select>
      </label>
      if is_admin {
        <p class="muted">"An admin can demote or disable any other admin, including you."</p>
      }
      <FormButtons submit="Invite" on.cancel={on.close()}/>
    </form>
  </FormDialog>
}

pub view LinkDialog(person: Person, customers: [ListedBusiness], on.close) {
  var draft = Draft.of(person.business_id)

  <FormDialog title="Who does {person.name} work for?" on.close={on.close()}>
    <form
      edits={edit @draft}
      key={person.id}
      on.submit={
        await Server.people.link(person.id, form)
        on.close()
      }
    >
      <p class="muted">"Check that you know {person.email}. Anyone can join under any name."</p>
      <label>
        "Their business"
        <select value={edit @draft}><BusinessOptions customers={customers}/></select>
      </label>
      <FormButtons submit="Save" on.cancel={on.close()}/>
    </form>
  </FormDialog>
}

view BusinessOptions(customers: [ListedBusiness]) {
  <option value="">"None"</option>
  for customer in customers { <option value={customer.id}>{customer.name}</option> }
}
