import ./assessment { assess }
import ./curve { Estimate, curve_of }
import ./forecast { Forecast }
import ./helpers { life_of }
import ./life_table { replaces_itself }
import ./need { need_alone, need_within }
import ./plan { with_effort }
import ./population { next_year }
import ./prospects { confidence }
import ./protection { Percent }
import ./species { Species }
import ./study { Study }
import ./years { PlanYear, Years }

// A plan can only be too late where some age's survival is 0, so every study here has such a gap.
data Gap { place: u8, estimate: Estimate }
data Timing { is_idle: Bool, first: PlanYear, length: PlanYear? }

data Draw { species: Species, gap: Gap, old_are_barren: Bool, past_gap: u8?, timings: [Timing; 3] }

fn with_gap(study: Study, place: Int, estimate: Estimate) -> Study {
  index = place % study.curves.survival.points.size
  point = study.curves.survival.points[index].with_level(estimate, 0)
  study.with_curve(:survival, study.curves.survival.with_point(index, point))
}

fn Draw.study(self) -> Study {
  var study = Study(@species)

  // Then today's turtles stop short of the oldest age.
  if @past_gap is some(place) {
    study = with_gap(study, 4 + place % 3, :best).settled()
    study.curves = @species.curves()
  }

  // Most of the places are ages that a turtle has to get through before she lays.
  study = with_gap(study, [0, 0, 0, 2, 3, 3, 4, 5][@gap.place % 8], @gap.estimate)
  if @old_are_barren {
    for index in [3, 4] {
      point = study.curves.breeding.points[index].with_level(:high, 0)
      study = study.with_curve(:breeding, study.curves.breeding.with_point(index, point))
    }
  }

  for index, timing in @timings {
    study = study.with_protection(Protection {
      ..study.plan[index],
      maximum: 100,
      effort: if timing.is_idle { 0 } else { 95 },
      years: Years {
        first: timing.first,
        last: timing.length.map(it => min(timing.first + it - 1, 100)),
      },
    })
  }

  study
}

// Steps the turtles for a lifetime past the last change of plan, and then for one more. Each class
// is rounded up to one turtle, so that none is lost for being small.
fn is_extinct(study: Study, plan: [Protection], estimate: Estimate) -> Bool {
  life = study.life(estimate)
  var females = study.today()
  for year in 1..=100 + 2 * life.size {
    in_force = plan.filter(it => it.years.first <= year <= (it.years.last else year))
    females = next_year(females, protected(life, in_force)).map(count => min(count.ceil(), 1.0))
  }

  females.sum() == 0.0
}

fn holds_steady(study: Study, plan: [Protection], estimate: Estimate) -> Bool {
  for_good = plan.filter(it => it.years.last is none)
  replaces_itself(protected(study.life(estimate), for_good))
    and not is_extinct(study, plan, estimate)
}

test "the verdict's words call a decline halted just where the rate is enough and turtles are left" (
  draw: Draw,
) {
  set_time_limit(120s)
  study = draw.study()
  expected = [
    "It declines even on the high estimates.",
    "On the high estimates it wouldn’t decline.",
    "On the low estimates it would still decline.",
    "It holds even on the low estimates.",
  ][Estimate.all.count(estimate => holds_steady(study, study.plan, estimate))]

  expect confidence(Forecast(study, study.plan)) == expected
}

test "each need is met by just the efforts whose rate is enough and that leave turtles" (
  draw: Draw,
  effort: Percent,
) {
  set_time_limit(120s)
  study = draw.study()
  for index, found in assess(study) {
    for tried in [effort, 100] {
      alone = [Protection { ..found.protection, effort: tried }]
      expect [found.low, found.best, found.high].map(need => need.is_met_by(tried))
        == Estimate.all.map(estimate => holds_steady(study, alone, estimate))
      expect found.with_others.is_met_by(tried)
        == holds_steady(study, with_effort(study.plan, index, tried), :best)
    }
  }
}

fn guarding(age: Int, years: Years) -> Protection {
  Protection { id: 0, name: "", youngest: age, oldest: age, maximum: 100, effort: 50, years }
}

test "a plan is in time if any turtle who can lay is left, wherever the gap in survival is" {
  // None gets through age 2. Today's 3-year-olds lay in year 1, and their eggs are 2 in year 4.
  life = life_of([(100, 0), (100, 0), (0, 0), (100, 0), (100, 10), (100, 0)])
  (oldest_today, last_chance) = each((5, 4), (3, 4), (2, 3))
  lineage = Lineage { life, oldest_today }
  expect not starts_too_late(lineage, [guarding(2, Years { first: last_chance })])
  expect starts_too_late(lineage, [guarding(2, Years { first: last_chance + 1 })])
}

test "a protection that ends can keep turtles alive until one that lasts has started" {
  // An egg that hatches in year 48 lays in year 49, and her eggs hatch in year 50.
  lineage = Lineage { life: life_of([(0, 0), (100, 0), (0, 10)]), oldest_today: 2 }
  plan = [guarding(0, Years { first: 50 }), guarding(0, Years { last: 48 })]
  expect need_alone(lineage, plan[0]) == :insufficient
  expect need_within(lineage, plan, 1) == :at_least(1)
  expect need_within(lineage, [plan[0], guarding(0, Years { last: 47 })], 1) == :insufficient
}

test "turtles that are too few for a float are still left" {
  // Each year leaves one egg for every 2,000 of the year before.
  study = Study(:loggerhead)
    .with_curve(:survival, curve_of([(0, 1, 1, 1), (1, 0, 0, 0), (54, 0, 0, 0)]))
    .with_curve(:breeding, curve_of([(1, 1, 1, 1), (54, 0, 0, 0)]))

  best = Forecast(study, []).best
  expect best.females[100].sum() == 0.0 and best.trend == :declining
}
