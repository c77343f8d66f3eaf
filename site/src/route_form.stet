// The customer's form for a van's route.
import editing { Draft }
import ../../share/route { Week }
import ../../src/summary { VanSummary }
import ../../src/vans
import ./forms { Field, FormButtons, FormDialog }

pub view RouteDialog(van: VanSummary, on.close) {
  var draft = Draft.of(van.route)

  <FormDialog title="Route for {van.terms.registration}" on.close={on.close()}>
    <form
      edits={edit @draft}
      key={van.id}
      on.submit={
        await Server.vans.set_route(van.id, form)
        on.close()
      }
    >
      <Field label="Route name" value={edit @draft.name} required/>
      <div class="field-pairs">
        <Field label="Daily miles" value={edit @draft.daily_miles} inputmode="numeric" required/>
        <label>
          "Days"
          <select value={edit @draft.week}>
            for week in Week.all { <option value={week.name}>{week.label}</option> }
          </select>
        </label>
      </div>
      <p class="muted">
        if van.route is none {
          "It's counted from the van's last reading. For a spare van, enter 0 daily miles."
        } else {
          "A change starts tomorrow. To correct the miles up to today, add a reading."
        }
      </p>
      <FormButtons submit="Save route" on.cancel={on.close()}/>
    </form>
  </FormDialog>
}
