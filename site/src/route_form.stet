// The customer's form for a van's route.
import calls { Edit }
import editing { Draft }
import locale
import ../../share/route { Route, Week }
import ../../src/summary { VanSummary }
import ../../src/vans
import ./forms { Field, FormButtons, FormDialog }

table Meaning | label: Str {
  change      | "A change from tomorrow"
  correction  | "A correction"
}

pub view RouteDialog(van: VanSummary, on.close) {
  var draft = Draft.of(van.current_route)
  live decision = calls.deciding_on(van.current_route_after)

  // A van's first route has no `meaning`, since that isn't asked.
  action save(route: Edit<Route?>, meaning: Meaning?) {
    skip if running

    if meaning == :correction {
      _ = await Server.vans.correct_route(van.id, @decision.seen, route)
    } else {
      _ = await Server.vans.set_route(van.id, route)
    }

    await on.close()
  }

  <FormDialog title="Route for {van.terms.registration}" on.close={on.close()}>
    <form edits={edit @draft} key={van.id} on.submit={save(form)}>
      <Field label="Route name" value={edit @draft.name} required/>
      <div class="field-pairs">
        <Field label="Daily miles" value={edit @draft.daily_miles} inputmode="numeric" required/>
        <label>
          "Days"
          <select value={edit @draft.week}>
            for week in Week.all { <option value={week.name}>{week.label}</option> }
          </select>
        </label>
      </div>
      if van.current_route is some(route) {
        <fieldset name="meaning">
          <legend>"Is this a change or a correction?"</legend>
          for choice in Meaning.all {
            <label>
              <input type="radio" name="meaning" value={choice.name} required/>{choice.label}
            </label>
          }
        </fieldset>
        <p class="muted">
          "A change leaves the days up to today as they are. "
          "A correction replaces {route.name} on every day after {locale.date(van.current_route_after)}. "
          "To correct the miles of an earlier route, add a reading."
        </p>
        if van.swap_back is some(back) {
          <p class="muted">
            "This van took {route.name} in a swap. After {locale.date(back.last_day)} the route returns to its own van, as you leave it."
          </p>
        }
      } else {
        <p class="muted">
          "It's counted from the van's last reading. For a spare van, enter 0 daily miles."
        </p>
      }
      <FormButtons submit="Save route" on.cancel={on.close()}/>
    </form>
  </FormDialog>
}
