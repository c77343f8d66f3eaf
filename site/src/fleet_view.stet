// One customer's vans, for them or for the depot.
import extra/data_table
import ../../src/fleets { Fleet }
import ./van_parts { TotalsStrip }
import ./van_table { VanCell }

pub view FleetView(fleet: Fleet) {
  <TotalsStrip totals={fleet.totals}/>
  <OpenHires fleet={fleet}/>
}

view OpenHires(fleet: Fleet) {
  live vans = fleet.vans.filter(van => van.stage != :returned)
  live columns = [van_table.van_column(), data_table.column("route.name", "Route")]
    + van_table.projection_columns()
  live table = data_table.table(@vans, van => van.id, @columns, default_sort: "-charge")

  <data_table.Table
    table={@table}
    label="Vans on hire"
    empty="No vans are on hire."
    cell={VanCell}
  />
  if @table.page_count > 1 { <data_table.Footer table={@table}/> }
}
