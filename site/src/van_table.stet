// The tables of vans. Each screen chooses its columns, and they all share these cells.
import locale
import extra/data_table { Column, Query }
import ../../share/terms { plate_key_of }
import ../../src/summary { VanSummary }
import ./tables { PagedTable }
import ./van_parts { AllowanceBar, Plate }
import ./words

// A reading that's older than this is flagged, since the projection is then mostly a guess.
const fresh_days = 14

pub fn van_column() -> Column {
  searched: List<Text> = ["terms.model", "plate_key"]
  tables.column("terms.registration", "Van", also_shows: searched)
}

// A table of vans that has a search. That looks for each word as it's typed, so it wouldn't find
// "AB12-CDE" in a plate's key. Such a word is added to the key of each van that it's a part of.
pub helper searchable(vans: List<VanSummary>, columns: [Column], default_sort: Str) {
  var query = Query {}
  live odd_words = @query.search_words().filter(word => plate_key_of(word) != word)

  live rows = vans.map(van => {
    parts = @odd_words.filter(word => van.plate_key.contains(plate_key_of(word)))
    VanSummary { ..van, plate_key: "{van.plate_key} {parts.join(" ")}" }
  })

  pub live table = data_table.table(
    @rows,
    van => van.id,
    columns,
    @query,
    default_sort: default_sort,
    on.query: @query = value,
  )
}

pub fn projection_columns() -> List<Column> {
  [
    tables.short_column("read_on", "Last reading"),
    tables.short_column("terms.end_date", "Due back"),
    tables.short_column("miles_over", "Miles at return", searchable: false),
    tables.top_column("charge", "Charge", searchable: false),
  ]
}

pub view EndedHires(vans: List<VanSummary>, shows_customer: Bool = false) {
  live columns = [
    van_column(),
    tables.column("customer", "Customer", hidden: not shows_customer),
    tables.short_column("read_on", "Returned"),
    tables.short_column("odometer", "Odometer"),
    tables.short_column("miles_over", "Miles driven", searchable: false),
    tables.top_column("charge", "Final charge", searchable: false),
  ]
  live search = searchable(vans, @columns, default_sort: "-read_on")

  if not vans.is_empty() { <data_table.Search table={@search.table}/> }
  <PagedTable
    table={@search.table}
    label="Ended hires"
    empty="No hire has ended yet."
    cell={VanCell}
  />
}

pub view VanCell(van: VanSummary, field: Text) {
  match field {
    "terms.registration" => <div class="two-lines">
      <a href="/vans/{van.id}"><Plate registration={van.terms.registration}/></a>
      <small>{van.terms.model}</small>
    </div>
    "customer" => <a href="/customers/{van.business_id}">{van.customer}</a>
    "current_route.name" => <RouteCell van={van}/>
    "odometer" => "{van.odometer.with_commas()}"
    "read_on" if van.stage == :returned => "{locale.date(van.read_on)}"
    "read_on" => <ReadingCell van={van}/>
    "terms.end_date" => <DueCell van={van}/>
    "miles_over" => <AllowanceBar
      miles_read={van.miles_read}
      projected={van.projected_miles}
      allowance={van.terms.allowance}
    />
    "charge" => <span class={if van.charge > 0 { "charge" } else { "muted" }}>
      {words.pounds(van.charge)}
    </span>
    else => {}
  }
}

view RouteCell(van: VanSummary) {
  if van.current_route is some(route) {
    <div class="two-lines"><div>{route.name}</div><small>{words.schedule(route)}</small></div>
  } else {
    <span class="badge warning">"No route yet"</span>
  }
}

view ReadingCell(van: VanSummary) {
  live is_stale = van.stage == :on_hire and van.days_since_reading > fresh_days

  <div class="two-lines">
    <div>{van.odometer.with_commas()}</div>
    <small class.warning={@is_stale}>{words.days_ago(van.days_since_reading)}</small>
  </div>
}

view DueCell(van: VanSummary) {
  <div class="two-lines">
    <div>{locale.date(van.terms.end_date)}</div>
    match van.stage {
      :on_hire => <small class.danger={van.days_left < 0}>{words.time_left(van.days_left)}</small>
      :handed_back => <small class="primary">"Handed back"</small>
      :returned => <small>"Returned"</small>
    }
  </div>
}
