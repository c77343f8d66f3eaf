// The parts that the tables share. Make each column with one of these, or with `actions_column`.
import fields
import extra/data_table { Column }

// Its text wraps, so that a long name can't push the other columns out of view.
pub fn column(
  field: Str,
  label: Str,
  hidden: Bool = false,
  filter: Bool = false,
  also_shows: List<Text> = [],
) -> Column {
  data_table.column(
    field,
    label,
    filter: filter,
    hidden: hidden,
    cell_class: "wrap",
    also_shows: also_shows,
  )
}

// For a date, a number or a fixed word, which stays on one line.
pub fn short_column(field: Str, label: Str, searchable: Bool = true) -> Column {
  data_table.column(field, label, searchable: searchable)
}

// For a row's main figure. On a phone, where each row is a card, it's on the top line.
pub fn top_column(field: Str, label: Str, searchable: Bool = true) -> Column {
  data_table.column(field, label, cell_class: "card-top", searchable: searchable)
}

// It has a footer only if there's more than one page. Any `legend` goes above that.
pub view PagedTable<T: fields.Fields + Owned + Copy>(
  table: data_table.table<T>,
  label: Str,
  cell: view(T, Text),
  empty: Str = "",
  legend: view() = view() {},
  ...data_table.Table,
) {
  <data_table.Table table={table} label={label} empty={empty} cell={cell} .../>
  legend()
  if table.page_count > 1 { <data_table.Footer table={table}/> }
}
