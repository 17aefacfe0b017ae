// The population in one year, class by class. Today's eggs are marked, to follow as they age.
import ./age_axis
import ./age_bars { AgeBars, Bar }
import ./chart { Chart, Dashes, Drawing }
import ./plot { LogScale, Spot, short }
import ./timeline
import ./wording { age_heading, count, year_name }
import ./workbench

live today = workbench.planned.best.females[0]

// The scale holds every year but those of a boom, so that it stays still while the years play.
live scale = {
  peak = workbench.planned.best.females.map(year => year[0]).max() else 0.0

  // In a steep decline, the old can outnumber the eggs.
  largest = @today.max() else 0.0
  top = peak.clamp(largest, largest * 100.0).log10().ceil()
  LogScale { first: 0, last: top.to_int_clamped(1, 12) }
}

live bars = List.filled_by(timeline.females.size, age => Bar {
  height: @scale.up(timeline.females[age]),
  tip: "{age_heading(age)}: {count(timeline.females[age])}",
})

live outline = List.filled_by(@today.size, age => Spot {
  across: age_axis.across(age, @today.size - 1),
  up: @scale.up(@today[age]),
})

pub view AgeClasses() {
  <section id="age-classes">
    <h3>"Females by age " <small>"{year_name(timeline.year)}, with today dashed"</small></h3>
    <Chart across={age_axis.ticks(workbench.subject.oldest())} up={@scale.ticks(short)}>
      <AgeBars
        id="females"
        bars={@bars}
        marked={timeline.year}
        label="Females of each age {year_name(timeline.year)}"
      />
      <Drawing label="Females of each age today">
        <g class="today"><Dashes spots={@outline}/></g>
      </Drawing>
    </Chart>
    <p class="hint" id="cohort">{cohort_news(timeline.year)}</p>
  </section>
}

fn cohort_news(year: Int) -> Text {
  eggs = "today’s {count(@today[0])} female eggs"
  if year == 0 { return "Follow {eggs} as they age." }
  left = timeline.females.get(year) else return "None of {eggs} is alive now."
  "Of {eggs}, {count(left)} {if count(left) == "1" { "reaches" } else { "reach" }} age {year}."
}
