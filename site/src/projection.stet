// The number of adults over the next century, with and without the plan.
import ./chart { Chart, Dashes, Drawing, Ribbon }
import ./forecast { Future, horizon }
import ./plot { Scale, Spot, Tick, short }
import ./workbench

// A boom runs off the top of the chart, so that today's number can still be seen.
const tallest_multiple = 4.0

live scale = {
  today = F64(workbench.study.adults_today)
  peak = workbench.planned.best.adults.max() else today
  Scale.reaching(peak.clamp(today * 1.2, today * tallest_multiple))
}

pub view Projection() {
  <section id="projection">
    <header>
      <h3>"Adult females " <small>"aged {workbench.species.adult_age} and over"</small></h3>
    </header>
    <Chart across={year_ticks()} up={@scale.ticks(short)}>
      <Drawing label="Adult females over the next {horizon} years">
        if workbench.has_plan {
          <g class="unprotected"><Dashes spots={spots(workbench.unprotected.best, @scale)}/></g>
        }
        <g class={if workbench.has_plan { "protected" } else { "unprotected" }}>
          <Ribbon
            low={spots(workbench.planned.low, @scale)}
            best={spots(workbench.planned.best, @scale)}
            high={spots(workbench.planned.high, @scale)}
          />
        </g>
      </Drawing>
    </Chart>
  </section>
}

fn spots(future: Future, scale: Scale) -> List<Spot> {
  List.filled_by(future.adults.size, year => {
    Spot { across: across(year), up: scale.up(future.adults[year]) }
  })
}

fn across(year: Int) -> F64 { F64(year) / F64(horizon) * 100.0 }

fn year_ticks() -> List<Tick> {
  [0, 25, 50, 75, horizon].map(year => {
    Tick { label: if year == 0 { "Today" } else { "{year} yr" }, at: across(year) }
  })
}
