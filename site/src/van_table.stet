// The tables of vans. Each screen chooses its columns, and they all share these cells.
import fields
import locale
import extra/data_table { Column, Query }
import ../../share/terms { plate_key_of }
import ../../src/summary { VanSummary }
import ./tables { PagedTable }
import ./van_parts { AllowanceBar, Plate }
import ./words

// A reading that's older than this is flagged, since the projection is then mostly a guess.
const fresh_days = 14

// `spellings` isn't shown. It has other ways to write the registration, for a search to find.
pub data VanRow { van: VanSummary, spellings: Text = "" }

pub VanRow is fields.Fields

pub fn rows_of(vans: [VanSummary]) -> List<VanRow> { vans.map(van => VanRow { van }) }

// A table of vans that has a search. That looks for each word just as it's typed, so it wouldn't
// find "AB12-CDE" in a plate's key. Such a word is a spelling of each plate that it's a part of.
pub helper searchable(vans: List<VanSummary>, columns: [Column], default_sort: Str) {
  var query = Query {}
  live plate_keys = vans.map(van => van.terms.plate_key())
  live is_blank = @query.search_words().is_empty()
  live odd_words = @query.search_words().filter(word => plate_key_of(word) != word)

  // The keys aren't worked out until something is searched for.
  live rows = if @is_blank {
    rows_of(vans)
  } else {
    List.filled_by(vans.size, i => {
      parts = @odd_words.filter(word => @plate_keys[i].contains(plate_key_of(word)))
      VanRow { van: vans[i], spellings: "{@plate_keys[i]} {parts.join(" ")}" }
    })
  }

  pub live table = data_table.table(
    @rows,
    row => row.van.id,
    columns,
    @query,
    default_sort: default_sort,
    on.query: @query = value,
  )
}

pub fn van_column() -> Column {
  searched: List<Text> = ["van.terms.model", "spellings"]
  tables.column("van.terms.registration", "Van", also_shows: searched)
}

pub fn projection_columns() -> List<Column> {
  [
    tables.short_column("van.read_on", "Last reading"),
    tables.short_column("van.terms.end_date", "Due back"),
    tables.short_column("van.miles_over", "Miles at return", searchable: false),
    tables.top_column("van.charge", "Charge", searchable: false),
  ]
}

pub view EndedHires(vans: List<VanSummary>, shows_customer: Bool = false) {
  live columns = [
    van_column(),
    tables.column("van.customer", "Customer", hidden: not shows_customer),
    tables.short_column("van.read_on", "Returned"),
    tables.short_column("van.odometer", "Odometer"),
    tables.short_column("van.miles_over", "Miles driven", searchable: false),
    tables.top_column("van.charge", "Final charge", searchable: false),
  ]
  live search = searchable(vans, @columns, default_sort: "-van.read_on")

  if not vans.is_empty() { <data_table.Search table={@search.table}/> }
  <PagedTable
    table={@search.table}
    label="Ended hires"
    empty="No hire has ended yet."
    cell={VanCell}
  />
}

pub view VanCell(row: VanRow, field: Text) {
  live van = row.van

  match field {
    "van.terms.registration" => <div class="two-lines">
      <a href="/vans/{@van.id}"><Plate registration={@van.terms.registration}/></a>
      <small>{@van.terms.model}</small>
    </div>
    "van.customer" => <a href="/customers/{@van.business_id}">{@van.customer}</a>
    "van.current_route.name" => <RouteCell van={@van}/>
    "van.odometer" => "{@van.odometer.with_commas()}"
    "van.read_on" if @van.stage == :returned => "{locale.date(@van.read_on)}"
    "van.read_on" => <ReadingCell van={@van}/>
    "van.terms.end_date" => <DueCell van={@van}/>
    "van.miles_over" => <AllowanceBar
      miles_read={@van.miles_read}
      projected={@van.projected_miles}
      allowance={@van.terms.allowance}
    />
    "van.charge" => <span class={if @van.charge > 0 { "charge" } else { "muted" }}>
      {words.pounds(@van.charge)}
    </span>
    else => {}
  }
}

view RouteCell(van: VanSummary) {
  if van.current_route is some(route) {
    <div class="two-lines"><div>{route.name}</div><small>{words.schedule(route)}</small></div>
  } else {
    <span class="badge warning">"No route yet"</span>
  }
}

view ReadingCell(van: VanSummary) {
  live is_stale = van.stage == :on_hire and van.days_since_reading > fresh_days

  <div class="two-lines">
    <div>{van.odometer.with_commas()}</div>
    <small class.warning={@is_stale}>{words.days_ago(van.days_since_reading)}</small>
  </div>
}

view DueCell(van: VanSummary) {
  <div class="two-lines">
    <div>{locale.date(van.terms.end_date)}</div>
    match van.stage {
      :on_hire => <small class.danger={van.days_left < 0}>{words.time_left(van.days_left)}</small>
      :handed_back => <small class="primary">"Handed back"</small>
      :returned => <small>"Returned"</small>
    }
  </div>
}
