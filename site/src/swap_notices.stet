// What people are told when a swap ends, and the warning on a form that would end one sooner.
import locale
import time { Date }
import ../../src/summary { VanSummary }
import ../../src/swap_notices { CutShortSwap }

pub view SwapBackNotice(vans: List<VanSummary>) {
  live plans = vans.filter(van => van.swaps_back_tomorrow).map(van => plan_for(van))

  if not @plans.is_empty() {
    <p class="alert primary">"Swap back tomorrow. {@plans.join(" ")}"</p>
  }
}

// A van may not be there to take its route back, or may have been swapped again.
fn plan_for(van: VanSummary) -> Text {
  name = van.terms.registration
  if van.stage != :on_hire { return "{name} has gone back to the depot." }
  if van.days_left <= 0 { return "{name} is due back at the depot." }
  route = van.current_route else panic("a van that has been in a swap has a route")
  verb = if van.days_to_next_day_off == 1 { "is off the road, but has" } else { "drives" }
  if van.swap_back is none {
    "{name} {verb} {route.name}."
  } else {
    "{name} {verb} {route.name}, in a new swap."
  }
}

pub view CutShortNotice(swap: CutShortSwap) {
  day_after = swap.real_last_day.plus_days(1) else panic("it's before the promised last day")

  <p class="alert warning">
    "The swap of {swap.first} and {swap.second} was cut short: "
    "its last day is {locale.date(swap.real_last_day)}, not {locale.date(swap.promised_last_day)}. "
    "They have their own routes back from {locale.date(day_after)}."
  </p>
}

// For a form whose save would leave the van out on the road until that day, and no later.
pub view CutShortWarning(van: VanSummary, out_until: Date) {
  if van.swap_back is some(swap) and out_until < swap.last_day {
    <p class="alert warning" role="status">
      "Saving this cuts a swap short. "
      "This van's swap with {swap.partner} will end on {locale.date(out_until)}."
    </p>
  }
}
