// The swaps that are running, and those whose last day is today.
import locale
import extra/data_table
import ../../src/running_swaps { Party, RunningSwap }
import ../../src/summary { VanSummary }
import ./van_parts { Plate }
import ./words

pub view RunningSwaps(swaps: List<RunningSwap>, shows_customer: Bool = false) {
  live columns = [
    data_table.column("first.registration", "One van"),
    data_table.column("second.registration", "The other"),
    data_table.column("customer", "Customer", hidden: not shows_customer),
    data_table.column("last_day", "Last day"),
  ]
  live table = data_table.table(swaps, swap => swap.id, @columns)

  if swaps.is_empty() { return }
  <section id="running" class="stack">
    <h2>"Running swaps"</h2>
    <data_table.Table table={@table} label="Running swaps">
      view cell(swap, field) {
        match field {
          "first.registration" => <PartyCell party={swap.first}/>
          "second.registration" => <PartyCell party={swap.second}/>
          "customer" => <a href="/customers/{swap.business_id}">{swap.customer}</a>
          "last_day" => "{locale.date(swap.last_day)}"
          else => {}
        }
      }
    </data_table.Table>
    if @table.page_count > 1 { <data_table.Footer table={@table}/> }
  </section>
}

view PartyCell(party: Party) {
  <div class="two-lines">
    <div>
      <a href="/vans/{party.van_id}"><Plate registration={party.registration}/></a>
      " drives {party.route.name}"
    </div>
    <small>{words.schedule(party.route)}</small>
  </div>
}

pub view SwapBackNotice(vans: List<VanSummary>) {
  live plans = vans.filter(van => van.has_swap_ending_today).map(van => plan_for(van))

  if not @plans.is_empty() {
    <p class="alert primary">"Swap back tomorrow. {@plans.join(" ")}"</p>
  }
}

// A van may not be there to take its route back, or may have been swapped again.
fn plan_for(van: VanSummary) -> Text {
  name = van.terms.registration
  if van.stage != :on_hire { return "{name} has gone back to the depot." }
  if van.days_left <= 0 { return "{name} is due back at the depot." }
  route = van.route else panic("a van that has been in a swap has a route")
  if van.swap_back is none { "{name} drives {route.name}." } else { "{name} drives {route.name}, in a new swap." }
}
