// The swaps that a customer has adopted.
import locale
import extra/data_table
import ../../src/past_swaps { ListedSwappedVan, PastSwap }
import ./tables { PagedTable }
import ./van_parts { Plate }
import ./words

pub view PastSwaps(swaps: List<PastSwap>) {
  live columns = [
    tables.short_column("date", "Adopted"),
    tables.column("first.registration", "One van"),
    tables.column("second.registration", "The other"),
    tables.short_column("promised_last_day", "Last day"),
    tables.column("author", "By"),
    tables.top_column("saving", "Projected saving"),
  ]
  live table = data_table.table(swaps, swap => swap.id, @columns)

  <PagedTable table={@table} label="Past swaps" empty="No swap has been adopted yet.">
    view cell(swap, field) {
      match field {
        "date" => "{locale.date(swap.date)}"
        "first.registration" => <SwappedVanCell van={swap.first}/>
        "second.registration" => <SwappedVanCell van={swap.second}/>
        "promised_last_day" => <LastDay swap={swap}/>
        "saving" => <span class="charge success">{words.pounds(swap.saving)}</span>
        else => "{@table.cell_text(swap, field)}"
      }
    }
  </PagedTable>
}

view SwappedVanCell(van: ListedSwappedVan) {
  <span><Plate registration={van.registration}/>" took {van.route.name}"</span>
}

view LastDay(swap: PastSwap) {
  if swap.promised_last_day is some(promised) {
    <div class="two-lines">
      <div>{locale.date(promised)}</div>
      if swap.real_last_day is some(real) and real != promised {
        <small>"Cut short to {locale.date(real)}"</small>
      }
    </div>
  } else {
    <span class="muted">"For good"</span>
  }
}
