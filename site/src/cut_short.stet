// What people are told when a swap ends sooner than was promised.
import locale
import time { Date }
import ../../src/summary { VanSummary }
import ../../src/swaps { ShortenedSwap }

// For a form whose save would leave the van out on the road until that day, and no later.
pub view CutShortWarning(van: VanSummary, out_until: Date) {
  if van.swap_back is some(swap) and out_until < swap.last_day {
    <p class="alert warning" role="status">
      "Saving this cuts a swap short. "
      "This van's swap with {swap.partner} will end on {locale.date(out_until)}."
    </p>
  }
}

pub view CutShortNotice(swap: ShortenedSwap) {
  day_after = swap.last_day.plus_days(1) else panic("it's before the promised last day")

  <p class="alert warning">
    "The swap of {swap.first} and {swap.second} was cut short: "
    "its last day is {locale.date(swap.last_day)}, not {locale.date(swap.promised)}. "
    "They have their own routes back from {locale.date(day_after)}."
  </p>
}
