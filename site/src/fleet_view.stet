// One customer's vans, for them or for the depot.
import icons { Icon }
import extra/data_table
import ../../src/fleets { Fleet }
import ./reading_form { ReadingDialog }
import ./swap_card { Advice }
import ./van_parts { TotalsStrip }
import ./van_table { VanCell }

pub view FleetView(fleet: Fleet) {
  <TotalsStrip totals={fleet.totals}/>
  <Advice fleet={fleet}/>
  <OpenHires fleet={fleet}/>
}

view OpenHires(fleet: Fleet) {
  live vans = fleet.vans.filter(van => van.stage != :returned)
  live columns = [van_table.van_column(), data_table.column("route.name", "Route")]
    + van_table.projection_columns()
    + [data_table.actions_column("Add a reading", 130)]
  live table = data_table.table(@vans, van => van.id, @columns, default_sort: "-charge")
  var reading_id: Text? = none

  <data_table.Table table={@table} label="Vans on hire" empty="No vans are on hire.">
    view cell(van, field) {
      if field == "actions" {
        <button
          class="small"
          aria-label="Add a reading for {van.terms.registration}"
          on.click={@reading_id = van.id}
        >
          <Icon name={icons.plus}/>"Reading"
        </button>
      } else {
        <VanCell van={van} field={field}/>
      }
    }
  </data_table.Table>
  if @table.page_count > 1 { <data_table.Footer table={@table}/> }
  if fleet.vans.first_where(van => van.id == @reading_id) is some(van) {
    <ReadingDialog van={van} today={fleet.today} on.close={@reading_id = none}/>
  }
}
