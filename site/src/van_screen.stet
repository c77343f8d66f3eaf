// One van: where it's heading, how that's worked out, and what can be done about it.
import calls
import locale
import router
import widgets/dialog
import ../../src/hires
import ../../src/readings
import ../../src/vans { VanDetail }
import ./booking_list { BookingList }
import ./hire_forms { TermsDialog }
import ./layout { Shell }
import ./mileage_chart { MileageChart }
import ./reading_form { ReadingDialog }
import ./reading_list { ReadingList }
import ./return_form { ReturnDialog }
import ./route_form { RouteDialog }
import ./van_parts { Plate }
import ./van_projection { Figures, Workings }
import ./words

view VanScreen(id: Text) at "/vans/{id}" in Shell {
  live detail = await Server.vans.show(id)
  live history = await Server.readings.list(id)
  live van = @detail.summary

  <title>{@van.terms.registration}</title>
  <header>
    <hgroup>
      <h1><Plate registration={@van.terms.registration}/></h1>
      <p>"{@van.terms.model}, hired by {@van.customer}"</p>
    </hgroup>
    if @van.stage != :returned { <VanButtons detail={@detail}/> }
  </header>
  if @van.stage == :handed_back {
    <p class="alert primary">
      "This van has been handed back. The depot has yet to confirm its final reading."
    </p>
  }
  if @van.swap_back is some(back) {
    <p class="alert primary">
      "This van is in a swap through {locale.date(back.last_day)}. "
      "The next day it gets {back.own_route.name} back, which is {words.schedule(back.own_route)}."
    </p>
  }
  <Figures van={@van}/>
  <MileageChart detail={@detail}/>
  <div class="columns">
    <Workings detail={@detail}/>
    <RouteSection detail={@detail}/>
    <TermsSection detail={@detail}/>
  </div>
  <BookingList detail={@detail}/>
  <ReadingList detail={@detail} history={@history}/>
}

view VanButtons(detail: VanDetail) {
  var is_reading = false
  var is_returning = false

  <div class="row">
    if detail.may.manage {
      <button on.click={@is_returning = true}>"Check in"</button>
    }
    <button class="primary" on.click={@is_reading = true}>"Add a reading"</button>
  </div>
  if @is_reading {
    <ReadingDialog van={detail.summary} today={detail.today} on.close={@is_reading = false}/>
  }
  if @is_returning {
    <ReturnDialog
      key={detail.summary.id}
      van={detail.summary}
      today={detail.today}
      on.close={@is_returning = false}
    />
  }
}

view RouteSection(detail: VanDetail) {
  var is_editing = false

  <section>
    <header>
      <h2>"Route"</h2>
      if detail.may.set_route {
        <button class="small" on.click={@is_editing = true}>"Set route"</button>
      }
    </header>
    if detail.summary.current_route is some(route) {
      <dl class="facts" id="route">
        <div><dt>"Name"</dt><dd>{route.name}</dd></div>
        <div><dt>"Each day"</dt><dd>{words.miles(route.daily_miles)}</dd></div>
        <div><dt>"Driven"</dt><dd>{route.week.label}</dd></div>
      </dl>
    } else {
      <p class="muted">"This van has no route, so only its readings are counted."</p>
    }
  </section>
  if @is_editing {
    <RouteDialog van={detail.summary} on.close={@is_editing = false}/>
  }
}

view TermsSection(detail: VanDetail) {
  live van = detail.summary
  live decision = calls.deciding_on(@van.terms)
  var is_editing = false

  action remove() {
    skip if running

    question = "Remove the hire of {@van.terms.registration}?"
    if not await dialog.confirm(question, accept: "Remove", is_destructive: true) { return }
    business_id = @van.business_id
    await Server.hires.remove(@van.id, @decision.seen)
    router.replace("/customers/{business_id}")
  }

  <section>
    <header>
      <h2>"Hire"</h2>
      if detail.may.manage {
        <button class="small" on.click={@is_editing = true}>"Change terms"</button>
      }
    </header>
    <dl class="facts" id="terms">
      <div><dt>"Started"</dt><dd>{locale.date(detail.start_date)}</dd></div>
      <div><dt>"Ends"</dt><dd>{locale.date(@van.terms.end_date)}</dd></div>
      <div><dt>"Allowance"</dt><dd>{words.miles(@van.terms.allowance)}</dd></div>
      <div><dt>"Each mile over"</dt><dd>"{@van.terms.pence_per_mile}p"</dd></div>
    </dl>
    if detail.may.remove {
      <p><button class="link" on.click={remove()}>"Entered by mistake?"</button></p>
    }
  </section>
  if @is_editing {
    <TermsDialog
      van={@van}
      start_date={detail.start_date}
      today={detail.today}
      on.close={@is_editing = false}
    />
  }
}
