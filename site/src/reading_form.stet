// Entering an odometer reading.
import time { Date }
import widgets/dialog
import widgets/toasts
import ../../share/terms { Miles }
import ../../src/readings
import ../../src/summary { VanSummary }
import ./forms { Field, FormButtons, FormDialog }
import ./swap_notices { CutShortWarning }
import ./words

pub view ReadingDialog(van: VanSummary, today: Date, on.close) {
  var is_ticked = false

  action save(miles: Miles, date: Date, is_hand_back: Bool) {
    skip if running

    if looks_too_high(van, miles) and not await is_sure(van, miles) { return }
    await Server.readings.add(van.id, miles, date, is_hand_back)
    toasts.show("Saved {miles.with_commas()} for {van.terms.registration}.", kind: :success)
    await on.close()
  }

  <FormDialog title="Reading for {van.terms.registration}" on.close={on.close()}>
    // allow(unchecked-edit): Today's date is only a suggestion.
    <form on.submit={save(form)}>
      <p class="muted">
        "The last reading was {van.odometer.with_commas()}."
        if van.expected_odometer > van.odometer {
          " We'd expect about {van.expected_odometer.with_commas()} by tonight."
        }
      </p>
      <Field label="Odometer" name="miles" inputmode="numeric" required autocomplete="off"/>
      <Field label="Read on" name="date" type="date" value="{today}" required/>
      <label>
        <input name="is_hand_back" type="checkbox" checked={edit @is_ticked}/>
        "The van has gone back to the depot"
      </label>
      if van.stage == :handed_back {
        <p class="muted">
          "It's marked as handed back. Leave that unticked to put it back on hire."
        </p>
      }
      if @is_ticked { <CutShortWarning van={van} out_until={today}/> }
      <FormButtons submit="Save reading" on.cancel={on.close()}/>
    </form>
  </FormDialog>
}

// A customer can't take a reading back, so it's worth asking about one that's far past the
// estimate.
fn looks_too_high(van: VanSummary, miles: Int) -> Bool {
  miles - van.odometer > 2 * (van.expected_odometer - van.odometer) + 500
}

fn is_sure(van: VanSummary, miles: Int) -> Bool {
  await dialog.confirm(
    "Is {miles.with_commas()} right?",
    detail: "That's {words.miles(miles - van.odometer)} since the last reading. Only the depot can undo it.",
    accept: "Yes, save it",
    decline: "Let me check",
  )
}
