// A van's days off the road that are still to come.
import calls
import locale
import time { Date }
import extra/data_table
import widgets/dialog
import ../../src/bookings { ListedBooking }
import ../../src/summary { VanSummary }
import ../../src/vans { VanDetail }
import ./forms { Field, FormButtons, FormDialog }
import ./tables { PagedTable }

pub view BookingList(detail: VanDetail) {
  live columns = [
    tables.short_column("first_day", "First day"),
    tables.short_column("last_day", "Last day"),
    data_table.Column {
      ..data_table.actions_column("Cancel", 130),
      hidden: not detail.may.cancel_booking,
    },
  ]
  live table = data_table.table(detail.bookings, booking => "{booking.first_day}", @columns)
  var is_booking = false

  <section id="bookings">
    <header>
      <h2>"Off the road"</h2>
      if detail.may.book {
        <button class="small" on.click={@is_booking = true}>"Book days off"</button>
      }
    </header>
    if detail.bookings.is_empty() {
      <p class="muted">"This van has no days off to come."</p>
    } else {
      <PagedTable table={@table} label="Days off the road">
        view cell(booking, field) {
          match field {
            "first_day" => "{locale.date(booking.first_day)}"
            "last_day" => "{locale.date(booking.last_day)}"
            "actions" => <CancelButton key={booking.first_day} detail={detail} booking={booking}/>
            else => {}
          }
        }
      </PagedTable>
    }
  </section>
  if @is_booking {
    <BookingDialog van={detail.summary} on.close={@is_booking = false}/>
  }
}

view BookingDialog(van: VanSummary, on.close) {
  action save(first_day: Date, last_day: Date) {
    skip if running

    await Server.bookings.add(van.id, first_day, last_day)
    await on.close()
  }

  <FormDialog title="Book {van.terms.registration} off the road" on.close={on.close()}>
    <form on.submit={save(form)}>
      <div class="field-pairs">
        <Field label="First day" name="first_day" type="date" required/>
        <Field label="Last day" name="last_day" type="date" required/>
      </div>
      <p class="muted">
        "No miles are counted on those days, which can be from tomorrow through {locale.date(van.terms.end_date)}. "
        "For one day, give the same date twice."
      </p>
      <FormButtons submit="Save booking" on.cancel={on.close()}/>
    </form>
  </FormDialog>
}

view CancelButton(detail: VanDetail, booking: ListedBooking) {
  live decision = calls.deciding_on(booking)

  <button
    class="small"
    aria-label="Cancel the booking from {locale.date(booking.first_day)}"
    on.click={
      (first, last) = (locale.date(booking.first_day), locale.date(booking.last_day))
      effect = if booking.first_day <= detail.today {
        "The days up to today stay off the road, and the rest are counted again."
      } else if booking.first_day == booking.last_day {
        "The van's route is counted again on {first}."
      } else {
        "The van's route is counted again from {first} through {last}."
      }

      if await dialog.confirm(
        "Cancel this booking?",
        detail: effect,
        accept: "Cancel booking",
        decline: "Keep it",
      ) {
        await Server.bookings.cancel(detail.summary.id, @decision.seen)
      }
    }
  >
    "Cancel"
  </button>
}
