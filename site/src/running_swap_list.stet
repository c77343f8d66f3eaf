// The swaps that are running, and ending one early.
import calls
import locale
import extra/data_table
import widgets/dialog
import widgets/toasts
import ../../src/past_swaps { ListedSwappedVan }
import ../../src/running_swaps { Ending, RunningSwap }
import ./tables { PagedTable }
import ./van_parts { Plate }
import ./words

// Only someone who may end them has an `own_total`, which is their total projected charge.
pub view RunningSwaps(
  swaps: List<RunningSwap>,
  own_total: Int? = none,
  shows_customer: Bool = false,
) {
  live columns = [
    tables.column("first.registration", "One van"),
    tables.column("second.registration", "The other"),
    tables.column("customer", "Customer", hidden: not shows_customer),
    tables.short_column("last_day", "Last day"),
    data_table.Column { ..data_table.actions_column("End early", 170), hidden: own_total is none },
  ]
  live table = data_table.table(swaps, swap => swap.id, @columns)

  if swaps.is_empty() { return }
  <section id="running" class="stack">
    <h2>"Running swaps"</h2>
    <PagedTable table={@table} label="Running swaps">
      view cell(swap, field) {
        match field {
          "first.registration" => <SwappedVanCell van={swap.first}/>
          "second.registration" => <SwappedVanCell van={swap.second}/>
          "customer" => <a href="/customers/{swap.business_id}">{swap.customer}</a>
          "last_day" => "{locale.date(swap.last_day)}"
          "actions" => if own_total is some(total) {
            if swap.may_end {
              <EndButton key={swap.id} swap={swap} total={total}/>
            } else {
              <small>"Can't be ended early"</small>
            }
          }
          else => {}
        }
      }
    </PagedTable>
    if own_total is not none and swaps.any(swap => not swap.may_end) {
      <p class="muted">
        "A swap can't be ended early if days off the road would make that add or lose miles. "
        "Cancel those bookings, end the swap, and then book the days again."
      </p>
    }
  </section>
}

view SwappedVanCell(van: ListedSwappedVan) {
  <div class="two-lines">
    <div>
      <a href="/vans/{van.van_id}"><Plate registration={van.registration}/></a>
      " drives {van.route.name}"
    </div>
    <small>{words.schedule(van.route)}</small>
  </div>
}

view EndButton(swap: RunningSwap, total: Int) {
  live ending = Ending { before: total, after: total + swap.cost_of_ending }
  live vans = "{swap.first.registration} and {swap.second.registration}"

  <button
    class="small"
    aria-label="End the swap of {@vans} early"
    on.click={
      // allow(unchecked-edit): The totals are only shown in the question, and these are those.
      seen = calls.Seen.of(@ending)
      detail = "From tomorrow, {@vans} drive their own routes. {effect_of(@ending)}"
      if await dialog.confirm("End this swap today?", detail, accept: "End swap") {
        await Server.running_swaps.end(swap.id, seen)
        toasts.show("Ended. Remember to tell both drivers.", kind: :success)
      }
    }
  >
    "End early"
  </button>
}

fn effect_of(ending: Ending) -> Text {
  (before, after) = (words.pounds(ending.before), words.pounds(ending.after))
  if ending.after == ending.before { return "Projected charges would stay at {before}." }
  verb = if ending.after > ending.before { "rise" } else { "fall" }
  "Projected charges would {verb} from {before} to {after}."
}
