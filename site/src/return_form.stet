// The depot's form that ends a hire.
import calls
import time { Date }
import widgets/toasts
import ../../share/terms { Miles }
import ../../src/returns { ChargeBasis }
import ../../src/summary { VanSummary }
import ./forms { Field, FormButtons, FormDialog }
import ./swap_notices { CutShortWarning }
import ./words

pub view ReturnDialog(van: VanSummary, today: Date, on.close) {
  live start_odometer = van.odometer - van.miles_read
  live decision = calls.deciding_on(ChargeBasis { terms: van.terms, start_miles: @start_odometer })
  var typed_miles: Miles? = if van.stage == :handed_back { Miles.of(van.odometer) } else { none }
  var typed_date: Date? = if van.stage == :handed_back { van.read_on } else { today }

  action save() {
    skip if running

    miles = @typed_miles else fail calls.invalid("Enter the reading in whole miles.")
    date = @typed_date else fail calls.invalid("Enter the day that the van came back.")
    await Server.returns.confirm(van.id, @decision.seen, miles, date)
    toasts.show("The hire of {van.terms.registration} has ended.", kind: :success)
    await on.close()
  }

  <FormDialog title="Return of {van.terms.registration}" on.close={on.close()}>
    <form on.submit={save()}>
      <p class="muted">
        "Check the van's own odometer. Its last reading was {van.odometer.with_commas()}."
      </p>
      <div class="field-pairs">
        <Field label="Final reading" value={edit @typed_miles} inputmode="numeric" required/>
        <Field label="Returned on" type="date" value={edit @typed_date} required/>
      </div>
      if @typed_miles is some(miles) and miles >= van.odometer {
        driven = miles - @start_odometer
        <p class="alert" role="status">
          "{words.miles(driven)} driven, {words.over_or_spare(driven - van.terms.allowance)}. "
          "The charge is {words.pounds(van.terms.charge_for(driven))}, and only an admin can withdraw it."
        </p>
      }
      <CutShortWarning van={van} out_until={today}/>
      <FormButtons submit="Confirm final reading" on.cancel={on.close()}/>
    </form>
  </FormDialog>
}
