// One customer's vans, for them or for the depot.
import icons { Icon }
import extra/data_table
import widgets/tabs
import ../../src/fleets { Fleet }
import ./past_swap_list { PastSwaps }
import ./reading_form { ReadingDialog }
import ./route_form { RouteDialog }
import ./running_swap_list { RunningSwaps }
import ./swap_card { Advice }
import ./swap_notices { CutShortNotice, SwapBackNotice }
import ./tables { PagedTable }
import ./van_parts { BarLegend, TotalsStrip }
import ./van_table { EndedHires, VanCell }

table Tab | label: Str {
  on_hire | "On hire"
  swaps   | "Past swaps"
  ended   | "Ended hires"
}

pub view FleetView(fleet: Fleet) {
  var tab = Tab.on_hire

  <TotalsStrip totals={fleet.totals}/>
  <SwapBackNotice vans={fleet.vans}/>
  for swap in fleet.cut_short { <CutShortNotice swap={swap}/> }
  <Advice fleet={fleet}/>
  <RunningSwaps
    swaps={fleet.running_swaps}
    own_total={if fleet.may_plan_routes { fleet.totals.charge } else { none }}
  />
  <tabs.Tabs id="fleet" aria-label="Lists" items={Tab.all} selected={@tab} on.select={@tab = value}>
    view label(item) { {item.label} }
  </tabs.Tabs>
  <tabs.Panel id="fleet" class="stack">
    match @tab {
      :on_hire => <OpenHires fleet={fleet}/>
      :swaps => <PastSwaps swaps={fleet.past_swaps}/>
      :ended => <EndedHires vans={fleet.vans.filter(van => van.stage == :returned)}/>
    }
  </tabs.Panel>
}

view OpenHires(fleet: Fleet) {
  live vans = fleet.vans.filter(van => van.stage != :returned)
  live columns = [van_table.van_column(), tables.column("van.current_route.name", "Route")]
    + van_table.projection_columns()
    + [data_table.actions_column("Add a reading", 130)]
  live table = data_table.table(
    van_table.rows_of(@vans),
    row => row.van.id,
    @columns,
    default_sort: "-van.charge",
  )
  var reading_id: Text? = none
  var routing_id: Text? = none

  <PagedTable table={@table} label="Vans on hire" empty="No vans are on hire.">
    view cell(row, field) {
      van = row.van

      if field == "actions" {
        <button
          class="small"
          aria-label="Add a reading for {van.terms.registration}"
          on.click={@reading_id = van.id}
        >
          <Icon name={icons.plus}/>"Reading"
        </button>
      } else if field == "van.current_route.name"
          and van.current_route is none
          and fleet.may_plan_routes {
        <button
          class="small primary"
          aria-label="Set a route for {van.terms.registration}"
          on.click={@routing_id = van.id}
        >
          "Set a route"
        </button>
      } else {
        <VanCell row={row} field={field}/>
      }
    }
    view legend() {
      if not @vans.is_empty() { <BarLegend/> }
    }
  </PagedTable>
  if fleet.vans.first_where(van => van.id == @routing_id) is some(van) {
    <RouteDialog van={van} on.close={@routing_id = none}/>
  }
  if fleet.vans.first_where(van => van.id == @reading_id) is some(van) {
    <ReadingDialog van={van} today={fleet.today} on.close={@reading_id = none}/>
  }
}
