// One customer, as the depot sees them.
import ../../src/fleets
import ./fleet_view { FleetView }
import ./hire_forms { NewHireDialog }
import ./layout { Shell }

view CustomerScreen(id: Text) at "/customers/{id}" in Shell {
  live fleet = await Server.fleets.show(id)
  var is_hiring = false

  <title>{@fleet.name}</title>
  <header>
    <h1>{@fleet.name}</h1>
    <button class="primary" on.click={@is_hiring = true}>"Hire out a van"</button>
  </header>
  <FleetView fleet={@fleet}/>
  if @is_hiring {
    <NewHireDialog business_id={id} today={@fleet.today} on.close={@is_hiring = false}/>
  }
}
