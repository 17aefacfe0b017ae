// Which ages matter most, on the best estimates and before any protection.
import widgets/tabs
import ./age_axis
import ./age_bars { AgeBars, Bar }
import ./chart { Chart, OffTheTop }
import ./measures { Measure, Readings, stages, trial_effort }
import ./plot { Scale, short }
import ./wording { age_heading, count, trillion }
import ./workbench

pub view Importance() {
  var measure = Measure.share

  live readings = @measure.read(workbench.study.life(:best), stages(workbench.subject))

  <section class="panel" id="importance">
    <hgroup>
      <h2>"Which ages matter most?"</h2>
      <p class="hint">"On the best estimates, before any protection."</p>
    </hgroup>
    <tabs.Tabs
      id="measures"
      aria-label="Measures"
      items={Measure.all}
      selected={@measure}
      on.select={@measure = value}
    >
      view label(choice) { {choice.label} }
    </tabs.Tabs>
    <tabs.Panel id="measures">
      if @readings is some(readings) {
        <Breakdown measure={@measure} readings={readings}/>
      } else {
        <p class="empty">
          "No hatchling lives to lay an egg, so there’s nothing to measure. Raise a curve."
        </p>
      }
    </tabs.Panel>
  </section>
}

view Breakdown(measure: Measure, readings: Readings) {
  // A worth can have hundreds of digits, so the scale stops where the words do.
  live tallest = readings.by_age.max() else 0.0
  live scale = Scale.reaching(@tallest.clamp(0.001, trillion))
  live bars = List.filled_by(readings.by_age.size, age => Bar {
    height: @scale.up(readings.by_age[age]),
    tip: "{age_heading(age)}: {reading(measure, readings.by_age[age])}",
  })

  live top_stage = readings.by_stage.max()

  <div class="breakdown">
    <p class="meaning">{meaning(measure)}</p>
    <Chart
      across={age_axis.ticks(workbench.subject.oldest())}
      up={@scale.ticks(value => if measure == :share { "{short(value)}%" } else { short(value) })}
    >
      <AgeBars id="reading" bars={@bars} marked={0} label="{measure.label}, by age"/>
      if @tallest > trillion {
        <OffTheTop words="Bars of over a trillion eggs run off the top."/>
      }
    </Chart>
    <dl>
      for i, stage in stages(workbench.subject) {
        <div class.top={readings.by_stage[i] == @top_stage}>
          <dt>{stage.name}</dt>
          <dd>
            if measure == :worth and stage.oldest > 0 and readings.by_stage[i] < trillion {
              <small>"up to "</small>
            }
            {reading(measure, readings.by_stage[i])}
          </dd>
        </div>
      }
    </dl>
  </div>
}

fn meaning(measure: Measure) -> Text {
  match measure {
    :share => "How much the growth rate depends on surviving each age. Every year before breeding counts the same, since a turtle has to get through them all."
    :gain => "The percentage points of yearly growth gained by preventing {trial_effort}% of the deaths at each age. It’s largest where many die and the survivors count."
    :worth => "How many eggs it takes to add as much to the future as one turtle of each age does."
  }
}

fn reading(measure: Measure, value: F64) -> Text {
  match measure {
    :share => "{value.to_fixed(1)}%"
    :gain => "+{value.abs().to_fixed(if value < 0.1 { 3 } else { 2 })} points"
    :worth => if count(value) == "1" { "1 egg" } else { "{count(value)} eggs" }
  }
}
