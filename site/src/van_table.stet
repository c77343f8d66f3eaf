// The tables of vans. Each screen chooses its columns, and they all share these cells.
import locale
import extra/data_table { Column }
import ../../src/summary { VanSummary }
import ./van_parts { AllowanceBar, Plate }
import ./words

// A reading that's older than this is flagged, since the projection is then mostly a guess.
const fresh_days = 14

pub fn van_column() -> Column {
  data_table.column("terms.registration", "Van", also_shows: ["terms.model"])
}

pub fn projection_columns() -> List<Column> {
  [
    data_table.column("read_on", "Last reading"),
    data_table.column("terms.end_date", "Due back"),
    data_table.column("miles_over", "Miles at return", searchable: false),
    data_table.column("charge", "Charge", cell_class: "card-top", searchable: false),
  ]
}

pub view EndedHires(vans: List<VanSummary>, shows_customer: Bool = false) {
  live columns = [
    van_column(),
    data_table.column("customer", "Customer", hidden: not shows_customer),
    data_table.column("read_on", "Returned"),
    data_table.column("odometer", "Odometer"),
    data_table.column("miles_over", "Miles driven", searchable: false),
    data_table.column("charge", "Final charge", cell_class: "card-top", searchable: false),
  ]
  live table = data_table.table(vans, van => van.id, @columns, default_sort: "-read_on")

  if not vans.is_empty() { <data_table.Search table={@table}/> }
  <data_table.Table
    table={@table}
    label="Ended hires"
    empty="No hire has ended yet."
    cell={VanCell}
  />
  if @table.page_count > 1 { <data_table.Footer table={@table}/> }
}

pub view VanCell(van: VanSummary, field: Text) {
  match field {
    "terms.registration" => <div class="two-lines">
      <a href="/vans/{van.id}"><Plate registration={van.terms.registration}/></a>
      <small>{van.terms.model}</small>
    </div>
    "customer" => <a href="/customers/{van.business_id}">{van.customer}</a>
    "route.name" => <RouteCell van={van}/>
    "odometer" => "{van.odometer.with_commas()}"
    "read_on" if van.stage == :returned => "{locale.date(van.read_on)}"
    "read_on" => <ReadingCell van={van}/>
    "terms.end_date" => <DueCell van={van}/>
    "miles_over" => <AllowanceBar
      miles_read={van.miles_read}
      projected={van.projected_miles}
      allowance={van.terms.allowance}
    />
    "charge" => <span class={if van.charge > 0 { "charge" } else { "muted" }}>
      {words.pounds(van.charge)}
    </span>
    else => {}
  }
}

view RouteCell(van: VanSummary) {
  if van.route is some(route) {
    <div class="two-lines"><div>{route.name}</div><small>{words.schedule(route)}</small></div>
  } else {
    <span class="badge warning">"No route yet"</span>
  }
}

view ReadingCell(van: VanSummary) {
  live is_stale = van.stage == :on_hire and van.days_since_reading > fresh_days

  <div class="two-lines">
    <div>{van.odometer.with_commas()}</div>
    <small class.warning={@is_stale}>{words.days_ago(van.days_since_reading)}</small>
  </div>
}

view DueCell(van: VanSummary) {
  <div class="two-lines">
    <div>{locale.date(van.terms.end_date)}</div>
    match van.stage {
      :on_hire => <small class.danger={van.days_left < 0}>{words.time_left(van.days_left)}</small>
      :handed_back => <small class="primary">"Handed back"</small>
      :returned => <small>"Returned"</small>
    }
  </div>
}
