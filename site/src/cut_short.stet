// What people are told when a swap ends sooner than was promised.
import locale
import time { Date }
import ../../src/summary { VanSummary }

// For a form whose save would leave the van out on the road until that day, and no later.
pub view CutShortWarning(van: VanSummary, out_until: Date) {
  if van.swap_back is some(swap) and out_until < swap.last_day {
    <p class="alert warning" role="status">
      "Saving this cuts a swap short. "
      "This van's swap with {swap.partner} will end on {locale.date(out_until)}."
    </p>
  }
}
