// The suggested swap, with each van as it is and as it would be.
import calls
import icons { Icon }
import locale
import widgets/dialog
import widgets/toasts
import ../../src/fleets { Fleet }
import ../../src/suggestions { Forecast, SuggestedVan, Suggestion }
import ../../src/swaps
import ./van_parts { AllowanceBar, Plate }
import ./words

const days_off_note = "A swap isn't offered if days off the road would make it add or lose miles."

pub view Advice(fleet: Fleet) {
  live unrouted = fleet.vans.count(van => van.stage == :on_hire and van.current_route is none)
  live has_days_off =
    fleet.vans.any(van => van.stage == :on_hire and van.days_to_next_day_off is not none)

  if @unrouted > 0 {
    <p class="alert warning">
      "{@unrouted.with_noun("van has", "vans have")} no route yet, so these figures may be too low."
    </p>
  }
  if fleet.suggestion is some(suggestion) {
    <SwapCard
      suggestion={suggestion}
      total={fleet.totals.charge}
      may_adopt={fleet.may_plan_routes}
    />
  } else if fleet.totals.vans_over > 0 and not fleet.running_swaps.is_empty() {
    <p class="alert">
      "No other swap would lower the charge. The vans in a running swap were left out, and are offered again on its last day."
      if @has_days_off { " {days_off_note}" }
    </p>
  } else if fleet.totals.vans_over > 0 {
    <p class="alert">
      "No single swap would lower the charge. The depot may be able to add miles to an allowance."
      if @has_days_off { " {days_off_note}" }
    </p>
  } else if fleet.totals.vans > 0 and @unrouted == 0 {
    <p class="alert success">"Every van is on course to stay within its allowance."</p>
  }
}

view SwapCard(suggestion: Suggestion, total: Int, may_adopt: Bool) {
  <article class="card stack swap" aria-label="Suggested swap">
    <div class="row">
      <hgroup>
        <h2>
          "Swap two routes and save " <span class="success">{words.pounds(suggestion.saving)}</span>
        </h2>
        <p>"Swap from tomorrow through {locale.date(suggestion.last_day)}, and then swap back."</p>
        <p>
          "Projected charges would fall from {words.pounds(total)} to {words.pounds(total - suggestion.saving)}."
        </p>
      </hgroup>
      if may_adopt { <AdoptButton suggestion={suggestion}/> }
    </div>
    <div class="pair">
      <VanForecasts van={suggestion.first}/>
      <span class="exchange"><Icon name={icons.arrow_left_right}/></span>
      <VanForecasts van={suggestion.second}/>
    </div>
  </article>
}

view VanForecasts(van: SuggestedVan) {
  <div class="van">
    <div class="row">
      <a href="/vans/{van.van_id}"><Plate registration={van.terms.registration}/></a>
      <span class="muted">{van.terms.model}</span>
    </div>
    <ForecastLine label="Now" van={van} forecast={van.now}/>
    <ForecastLine label="Swap" van={van} forecast={van.swapped}/>
  </div>
}

view ForecastLine(label: Str, van: SuggestedVan, forecast: Forecast) {
  <div class="forecast">
    <small>{label}</small>
    <div><b>{forecast.route.name}</b>" "<small>{words.schedule(forecast.route)}</small></div>
    <div class="charge">{words.pounds(forecast.charge)}</div>
    <div class="bar">
      <AllowanceBar
        miles_read={van.miles_read}
        projected={forecast.miles}
        allowance={van.terms.allowance}
      />
    </div>
  </div>
}

view AdoptButton(suggestion: Suggestion) {
  live decision = calls.deciding_on(suggestion)

  <button
    class="primary"
    on.click={
      plan = "From tomorrow through {locale.date(suggestion.last_day)}, "
        + "{plan_for(suggestion.first)} and {plan_for(suggestion.second)}. Then they swap back."
      if await dialog.confirm("Swap these routes?", detail: plan, accept: "Swap routes") {
        await Server.swaps.adopt(@decision.seen)
        toasts.show("Swapped. Remember to tell both drivers.", kind: :success)
      }
    }
  >
    "Adopt this swap"
  </button>
}

fn plan_for(van: SuggestedVan) -> Text {
  "{van.terms.registration} drives {van.swapped.route.name}"
}
