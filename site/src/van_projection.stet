// A van's projection in figures.
import ../../src/summary { VanSummary }
import ../../src/vans { VanDetail }
import ./words

pub view Figures(van: VanSummary) {
  <dl class="stats">
    <div>
      <dt>
        if van.stage == :returned { "Final charge" } else { "Projected charge" }
      </dt>
      <dd>{words.pounds(van.charge)}</dd>
    </div>
    <div>
      <dt>"Miles at return"</dt>
      <dd>{van.projected_miles.with_commas()}</dd>
      <dd class={if van.miles_over > 0 { "danger" } else { "success" }}>
        {words.over_or_spare(van.miles_over)}
      </dd>
    </div>
    <div>
      <dt>"Last odometer reading"</dt>
      <dd>{van.odometer.with_commas()}</dd>
      <dd>{words.days_ago(van.days_since_reading)}</dd>
    </div>
  </dl>
}

// The sum behind the projection, so that a customer can check it.
pub view Workings(detail: VanDetail) {
  live van = detail.summary

  <section>
    <header><h2>"How it adds up"</h2></header>
    <dl class="facts" id="workings">
      <Line label="Shown by readings" miles={@van.miles_read}/>
      <Line label="Estimated since then" miles={detail.miles_today - @van.miles_read}/>
      <Line label="Still to drive" miles={@van.projected_miles - detail.miles_today}/>
      <Line label="At return" miles={@van.projected_miles} class="total"/>
    </dl>
  </section>
}

view Line(label: Str, miles: Int, ...div) {
  <div ...><dt>{label}</dt><dd>{words.miles(miles)}</dd></div>
}
