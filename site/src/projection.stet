// The number of adults over the next century, with and without the plan.
import ./chart { Chart, Dashes, Drawing, OffTheTop, Ribbon }
import ./forecast { Future, horizon }
import ./number_label { NumberLabel }
import ./plot { Scale, Spot, Tick, short }
import ./species { accepted_adults }
import ./timeline { Timeline }
import ./wording { count, year_name }
import ./workbench

// A boom runs off the top of the chart, so that today's number can still be seen.
const tallest_multiple = 4.0

live scale = {
  today = F64(workbench.study.adults_today)
  peak = workbench.planned.best.adults.max() else today
  Scale.reaching(peak.clamp(today * 1.2, today * tallest_multiple))
}

fn runs_off(future: Future) -> Bool { future.adults.any(adults => adults > @scale.top()) }

// A higher estimate never has fewer adults, so it's off the top whenever a lower one is.
table off_the_top(high: Bool, best: Bool, low: Bool) -> Str? {
  _    | _    | true => "All three estimates run off the top."
  _    | true | _    => "The best and high estimates run off the top."
  true | _    | _    => "The high estimate runs off the top."
  _    | _    | _    => none
}

live cut_off: Text? = {
  planned = workbench.planned
  words = try off_the_top(runs_off(planned.high), runs_off(planned.best), runs_off(planned.low))
  if workbench.has_plan and runs_off(workbench.unprotected.best) {
    "{words} So does the dashed line."
  } else {
    Text(words)
  }
}

pub view Projection() {
  <section id="projection">
    <header>
      <h3>"Adult females " <small>"aged {workbench.subject.adult_age()}+"</small></h3>
      <NumberLabel accepts={accepted_adults}>
        "Today"
        <input
          aria-label="Adult females today"
          inputmode="numeric"
          value={workbench.study.adults_today}
          on.change={workbench.keep(workbench.study.with_adults(value))}
        />
      </NumberLabel>
    </header>
    <Chart across={year_ticks()} up={@scale.ticks(short)}>
      <Drawing label="Adult females over the next {horizon} years">
        if workbench.has_plan {
          <g class="unprotected"><Dashes spots={spots(workbench.unprotected.best, @scale)}/></g>
        }
        <g class={if workbench.has_plan { "protected" } else { "unprotected" }}>
          <Ribbon
            low={spots(workbench.planned.low, @scale)}
            best={spots(workbench.planned.best, @scale)}
            high={spots(workbench.planned.high, @scale)}
          />
        </g>
      </Drawing>
      <div class="now" style.left="{across(timeline.year)}%"></div>
      if @cut_off is some(words) { <OffTheTop words={words}/> }
    </Chart>
    <Timeline/>
    <Readout/>
  </section>
}

// The numbers where the marked year crosses the chart. Their colors are the chart's legend.
view Readout() {
  live planned = workbench.planned
  live range = "{adults_then(@planned.low)} to {adults_then(@planned.high)}"

  <p id="readout">
    if workbench.has_plan {
      <span class="protected"><strong>{adults_then(@planned.best)}</strong> " with your plan"</span>
      " {year_name(timeline.year)} ({@range}), "
      <span class="unprotected">
        <strong>{adults_then(workbench.unprotected.best)}</strong> " without"
      </span>
    } else {
      <strong class="unprotected">{adults_then(@planned.best)}</strong>
      " {year_name(timeline.year)}, or {@range} on the low and high estimates"
    }
  </p>
}

fn adults_then(future: Future) -> Text { count(future.adults[timeline.year]) }

fn spots(future: Future, scale: Scale) -> List<Spot> {
  List.filled_by(future.adults.size, year => {
    Spot { across: across(year), up: scale.up(future.adults[year]) }
  })
}

fn across(year: Int) -> F64 { F64(year) / F64(horizon) * 100.0 }

fn year_ticks() -> List<Tick> {
  [0, 25, 50, 75, horizon].map(year => {
    Tick { label: if year == 0 { "Today" } else { "{year} yr" }, at: across(year) }
  })
}
