// The depot's forms for a hire's terms and its handover.
import editing { Draft }
import time { Date }
import ../../src/hires
import ../../src/readings { Handover }
import ../../src/summary { VanSummary }
import ./forms { Field, FormButtons, FormDialog }
import ./swap_notices { CutShortWarning }

pub view NewHireDialog(business_id: Str, today: Date, on.close) {
  <FormDialog title="New hire" on.close={on.close()}>
    // allow(unchecked-edit): Today's date is only a suggestion.
    <form
      on.submit={
        _ = await Server.hires.open(business_id, form)
        on.close()
      }
    >
      <div class="field-pairs">
        <Field label="Registration" name="registration" required autocomplete="off"/>
        <Field label="Model" name="model" required/>
        <Field label="Start date" name="start_date" type="date" value="{today}" required/>
        <Field label="End date" name="end_date" type="date" required/>
        <Field label="Allowance in miles" name="allowance" inputmode="numeric" required/>
        <Field label="Pence per mile over" name="pence_per_mile" inputmode="numeric" required/>
        <Field label="Odometer at handover" name="start_miles" inputmode="numeric" required/>
      </div>
      <FormButtons submit="Start hire" on.cancel={on.close()}/>
    </form>
  </FormDialog>
}

pub view TermsDialog(van: VanSummary, start_date: Date, today: Date, on.close) {
  var draft = Draft.of(van.terms)

  <FormDialog title="Terms for {van.terms.registration}" on.close={on.close()}>
    <form
      edits={edit @draft}
      key={van.id}
      on.submit={
        await Server.hires.change_terms(van.id, form)
        on.close()
      }
    >
      <div class="field-pairs">
        <Field label="Registration" value={edit @draft.registration} required/>
        <Field label="Model" value={edit @draft.model} required/>
        <Field
          label="Allowance in miles"
          value={edit @draft.allowance}
          inputmode="numeric"
          required
        />
        <Field
          label="Pence per mile over"
          value={edit @draft.pence_per_mile}
          inputmode="numeric"
          required
        />
        <Field label="End date" type="date" value={edit @draft.end_date} required/>
      </div>

      // An end date before the start is refused, and so cuts nothing short.
      if @draft.end_date.value() is some(end_date) and end_date >= start_date {
        <CutShortWarning van={van} out_until={max(today, end_date)}/>
      }
      <FormButtons submit="Save terms" on.cancel={on.close()}/>
    </form>
  </FormDialog>
}

pub view HandoverDialog(van: VanSummary, handover: Handover, on.close) {
  var draft = Draft.of(handover)

  <FormDialog title="Handover of {van.terms.registration}" on.close={on.close()}>
    <form
      edits={edit @draft}
      key={van.id}
      on.submit={
        await Server.readings.correct_handover(van.id, form)
        on.close()
      }
    >
      <Field label="Odometer at handover" value={edit @draft.miles} inputmode="numeric" required/>
      <p class="muted">
        "The date stays. The old figure is kept, struck out, and the customer sees it too."
      </p>
      <FormButtons submit="Save correction" on.cancel={on.close()}/>
    </form>
  </FormDialog>
}
