// The depot's list of vans to check in, and of the hires that have ended.
import time { Date }
import extra/data_table
import ../../src/returns
import ../../src/summary { VanSummary }
import ./layout { Shell }
import ./return_form { ReturnDialog }
import ./tables { PagedTable }
import ./van_table { EndedHires, VanCell }

view ReturnsScreen() at "/returns" in Shell {
  live shown = await Server.returns.list()

  <title>"Returns"</title>
  <hgroup>
    <h1>"Returns"</h1>
    <p>"Vans that have been handed back, are overdue, or are due within two weeks"</p>
  </hgroup>
  <ExpectedVans vans={@shown.expected} today={@shown.today}/>
  <section id="ended">
    <header><h2>"Ended hires"</h2></header>
    <EndedHires vans={@shown.ended} shows_customer={true}/>
  </section>
}

view ExpectedVans(vans: List<VanSummary>, today: Date) {
  live columns = [van_table.van_column(), tables.column("van.customer", "Customer")]
    + van_table.projection_columns()
    + [data_table.actions_column("Check in", 120)]
  live table = data_table.table(van_table.rows_of(vans), row => row.van.id, @columns)
  var returning_id: Text? = none

  <PagedTable
    table={@table}
    label="Expected back"
    empty="No vans are expected back."
    class="expected"
  >
    view cell(row, field) {
      van = row.van

      if field == "actions" {
        <button
          class="small"
          class.primary={van.stage == :handed_back}
          aria-label="Check in {van.terms.registration}"
          on.click={@returning_id = van.id}
        >
          "Check in"
        </button>
      } else {
        <VanCell row={row} field={field}/>
      }
    }
  </PagedTable>
  if vans.first_where(van => van.id == @returning_id) is some(van) {
    <ReturnDialog key={van.id} van={van} today={today} on.close={@returning_id = none}/>
  }
}
