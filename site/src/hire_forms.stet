// The depot's forms for a hire's terms.
import time { Date }
import ../../src/hires
import ./forms { Field, FormButtons, FormDialog }

pub view NewHireDialog(business_id: Str, today: Date, on.close) {
  <FormDialog title="New hire" on.close={on.close()}>
    // allow(unchecked-edit): Today's date is only a suggestion.
    <form
      on.submit={
        _ = await Server.hires.open(business_id, form)
        on.close()
      }
    >
      <div class="field-pairs">
        <Field label="Registration" name="registration" required autocomplete="off"/>
        <Field label="Model" name="model" required/>
        <Field label="Start date" name="start_date" type="date" value="{today}" required/>
        <Field label="End date" name="end_date" type="date" required/>
        <Field label="Allowance in miles" name="allowance" inputmode="numeric" required/>
        <Field label="Pence per mile over" name="pence_per_mile" inputmode="numeric" required/>
        <Field label="Odometer at handover" name="start_miles" inputmode="numeric" required/>
      </div>
      <FormButtons submit="Start hire" on.cancel={on.close()}/>
    </form>
  </FormDialog>
}
