// The share of eggs that's still alive at each age.
import ./age_axis
import ./chart { Chart, Dashes, Drawing, Ribbon }
import ./life_table { LifeTable, shares_from_birth }
import ./plan { for_todays_eggs }
import ./plot { LogScale, Spot, short }
import ./wording { one_in }
import ./workbench

// The scale reaches down to the last turtle of the billion eggs that are followed.
const scale = LogScale { first: -9, last: 0 }

live best = workbench.study.life(:best)
live planned = for_todays_eggs(@best, workbench.study.plan)

pub view Survivors() {
  live adult_age = workbench.subject.adult_age()
  live odds = one_in(shares_from_birth(@best)[@adult_age])
  live planned_odds = one_in(shares_from_birth(@planned)[@adult_age])

  <section class="panel" id="survivors">
    <hgroup>
      <h2>"From egg to old age"</h2>
      <p class="hint">
        "The share surviving from birth. However you pull the curves, it can only fall or stay level."
      </p>
    </hgroup>
    <p id="odds">
      "An egg’s chance of reaching adulthood, at {@adult_age}, is "
      <strong>{@odds}</strong>
      if @planned_odds != @odds {
        ", or "
        <strong class="planned">{@planned_odds}</strong>
        " with your plan"
      } else if workbench.planned.has_years {
        ", with your plan too"
      }
      "."
    </p>
    <Chart across={age_axis.ticks(workbench.subject.oldest())} up={scale.ticks(axis_label)}>
      <Drawing label="The share surviving from birth, by age">
        <g class="natural">
          <Ribbon
            low={spots(workbench.study.life(:low))}
            best={spots(@best)}
            high={spots(workbench.study.life(:high))}
          />
        </g>
        if workbench.has_plan { <g class="planned"><Dashes spots={spots(@planned)}/></g> }
      </Drawing>
    </Chart>
    if workbench.has_plan {
      <p class="hint" id="followed">
        "Your plan’s dashed line and its chance of reaching adulthood follow today’s eggs. At each age, they get the protections in force that year."
      </p>
    }
  </section>
}

fn spots(life: LifeTable) -> List<Spot> {
  alive = shares_from_birth(life)
  List.filled_by(life.size, age => {
    Spot { across: age_axis.across(age, life.size - 1), up: scale.up(alive[age]) }
  })
}

fn axis_label(share: F64) -> Text {
  if share == 1.0 { "All" } else { "1/{short((1.0 / share).round())}" }
}
