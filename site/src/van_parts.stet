// Small pieces that show a van, on any screen.
import ../../src/summary { Totals }
import ./words

pub view Plate(registration: Str) { <span class="plate">{registration}</span> }

// The tick is the allowance. The bar is solid for the miles that have been read, paler for those
// that are projected, and red past the tick.
pub view AllowanceBar(miles_read: Int, projected: Int, allowance: Int) {
  <div class="allowance">
    <div class="track" aria-hidden="true">
      <span class="beyond" style.width="{bar_width(projected, allowance)}%"></span>
      <span
        class="projected"
        style.width="{bar_width(min(projected, allowance), allowance)}%"
      ></span>
      <span class="driven" style.width="{bar_width(min(miles_read, allowance), allowance)}%"></span>
      <span class="limit" style.width="{allowance_width}%"></span>
    </div>
    <small>
      <span>"{projected.with_commas()} of {allowance.with_commas()} "</span>
      <b class.danger={projected > allowance}>{words.over_or_spare(projected - allowance)}</b>
    </small>
  </div>
}

pub view BarLegend() {
  <small class="legend muted" aria-hidden="true">
    <span><i class="driven"></i>"Driven"</span>
    <span><i class="projected"></i>"Projected"</span>
    <span><i class="beyond"></i>"Over the allowance"</span>
  </small>
}

// Every bar has its tick at this percentage, so that a column of them can be compared at a glance.
const allowance_width = 70

fn bar_width(miles: Int, allowance: Int) -> Int {
  min(100, miles * allowance_width / max(1, allowance))
}

pub view TotalsStrip(totals: Totals, children: view()) {
  <dl class="stats">
    <div><dt>"Projected charges"</dt><dd>{words.pounds(totals.charge)}</dd></div>
    <div><dt>"Vans heading over"</dt><dd>"{totals.vans_over} of {totals.vans}"</dd></div>
    <div><dt>"Miles over allowance"</dt><dd>{totals.miles_over.with_commas()}</dd></div>
    children()
  </dl>
}
