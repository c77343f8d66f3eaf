// The depot's first screen, which puts the largest projected overruns at the top.
import locale
import extra/data_table
import ../../src/overview { Overview }
import ../../src/people
import ./running_swap_list { RunningSwaps }
import ./tables
import ./van_parts { TotalsStrip }
import ./van_table { VanCell }

pub view DepotOverview(shown: Overview) {
  live columns = [
    van_table.van_column(),
    tables.column("van.customer", "Customer", filter: true),
    tables.column("van.current_route.name", "Route"),
  ] + van_table.projection_columns()
  live search = van_table.searchable(shown.vans, @columns, default_sort: "-van.charge")

  <title>"Vans on hire"</title>
  <hgroup>
    <h1>"Vans on hire"</h1>
    <p>"Projected overruns, as of {locale.date(shown.today, :long)}"</p>
  </hgroup>
  <Newcomers/>
  <TotalsStrip totals={shown.totals}>
    <div>
      <dt><a href="/returns">"Waiting to be checked in"</a></dt>
      <dd>"{shown.handed_back}"</dd>
      if shown.overdue > 0 {
        <dd class="danger">"{shown.overdue.with_noun("van is", "vans are")} overdue"</dd>
      }
    </div>
  </TotalsStrip>
  <data_table.DataTable
    table={@search.table}
    label="Vans on hire"
    empty="No vans are out. To hire one out, go to Customers."
    cell={VanCell}
  />
  <RunningSwaps swaps={shown.running_swaps} shows_customer/>
}

view Newcomers() {
  live everyone = Server.people.list()

  loaded = @everyone else return
  count = loaded.count(it => it.role == :member and it.business_id is none and not it.is_disabled)

  if count > 0 {
    <p class="alert primary">
      <a href="/people">
        "{count.with_noun("person is", "people are")} waiting to be linked to a business."
      </a>
    </p>
  }
}
