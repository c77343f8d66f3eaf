// One customer, as the depot sees them.
import editing { Draft }
import ../../src/businesses { BusinessName }
import ../../src/fleets
import ./fleet_view { FleetView }
import ./forms { Field, FormButtons, FormDialog }
import ./hire_forms { NewHireDialog }
import ./layout { Shell }

view CustomerScreen(id: Text) at "/customers/{id}" in Shell {
  live fleet = await Server.fleets.show(id)
  var is_hiring = false
  var is_renaming = false

  <title>{@fleet.name}</title>
  <header>
    <h1>{@fleet.name}</h1>
    <div class="row">
      <button class="ghost" on.click={@is_renaming = true}>"Rename"</button>
      <button class="primary" on.click={@is_hiring = true}>"Hire out a van"</button>
    </div>
  </header>
  <FleetView fleet={@fleet}/>
  if @is_renaming {
    <RenameDialog id={id} name={@fleet.name} on.close={@is_renaming = false}/>
  }
  if @is_hiring {
    <NewHireDialog business_id={id} today={@fleet.today} on.close={@is_hiring = false}/>
  }
}

view RenameDialog(id: Text, name: BusinessName, on.close) {
  var draft = Draft.of(name)

  <FormDialog title="Rename this customer" on.close={on.close()}>
    <form
      edits={edit @draft}
      key={id}
      on.submit={
        await Server.businesses.rename(id, form)
        on.close()
      }
    >
      <Field label="New name" value={edit @draft} required/>
      <FormButtons submit="Save" on.cancel={on.close()}/>
    </form>
  </FormDialog>
}
