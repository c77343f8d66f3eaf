// A hire's miles against time. Positions are percentages, so the text keeps its size at any width.
import locale
import time { Date }
import ../../src/course { Point }
import ../../src/vans { VanDetail }

data Scale { start: Date, end: Date, step: Int, steps: Int }

fn scale_for(detail: VanDetail) -> Scale {
  van = detail.summary
  highest = max(van.projected_miles, van.terms.allowance)
  last_day = detail.course.projected.last()?.date else van.read_on
  step = round_step(highest)
  Scale {
    start: detail.start_date,
    end: max(last_day, van.terms.end_date),
    step,
    steps: highest / step + 1,
  }
}

// The smallest round number of miles that passes `highest` in five steps.
fn round_step(highest: Int) -> Int {
  var power = 10
  loop {
    for digit in [1, 2, 5] {
      if digit * power * 5 > highest { return digit * power }
    }

    power *= 10
  }
}

expect [0, 999, 1_000, 30_116].map(round_step) == [10, 200, 500, 10_000]

fn Scale.x(self, date: Date) -> Text {
  percent(time.days_between(@start, date), max(1, time.days_between(@start, @end)))
}

fn Scale.y(self, miles: Int) -> Text { percent(@step * @steps - miles, @step * @steps) }

fn percent(part: Int, whole: Int) -> Text { "{(100.0 * F64(part) / F64(whole)).to_fixed(1)}%" }

pub view MileageChart(detail: VanDetail) {
  live scale = scale_for(detail)
  live allowance = detail.summary.terms.allowance

  <figure>
    <svg role="img" aria-label="Miles driven during the hire, against the allowance">
      <Axes scale={@scale}/>
      <line class="limit" x1="0%" x2="100%" y1={@scale.y(@allowance)} y2={@scale.y(@allowance)}/>
      <Trace points={detail.course.projected} scale={@scale} kind="projected"/>
      <Trace points={detail.course.read} scale={@scale} kind="read"/>
      for i, point in detail.course.read key i {
        <circle cx={@scale.x(point.date)} cy={@scale.y(point.miles)} r="4"/>
      }
    </svg>
    <figcaption class="row">
      <span class="key read">"Readings"</span>
      if detail.summary.stage == :on_hire { <span class="key projected">"Projection"</span> }
      <span class="key limit">"Allowance"</span>
      if detail.course.goes_over_on is some(day) {
        <span class="badge danger end">"Goes over on {locale.date(day)}"</span>
      }
    </figcaption>
  </figure>
}

view Axes(scale: Scale) {
  <g>
    for step in 0..=scale.steps {
      miles = step * scale.step
      <line class="grid" x1="0%" x2="100%" y1={scale.y(miles)} y2={scale.y(miles)}/>
      <text class="scale" x="-10" y={scale.y(miles)} dy="4" text-anchor="end">
        {miles.with_commas()}
      </text>
    }
    <text x="0" y="100%" dy="22">{locale.date(scale.start)}</text>
    <text x="100%" y="100%" dy="22" text-anchor="end">{locale.date(scale.end)}</text>
  </g>
}

view Trace(points: [Point], scale: Scale, kind: Literal) {
  <g>
    for i in 1..points.size {
      (a, b) = (points[i - 1], points[i])
      <line
        class={kind}
        x1={scale.x(a.date)}
        y1={scale.y(a.miles)}
        x2={scale.x(b.date)}
        y2={scale.y(b.miles)}
      />
    }
  </g>
}
