import ./assessment { assess }
import ./curve { Level, Point }
import ./curves { CurveKind }
import ./life_table { LifeTable, shares_from_birth }
import ./measures { Measure, stages }
import ./plan { for_todays_eggs, with_effort }
import ./protection { Percent }
import ./species { Species }
import ./years { PlanYear, Years }

type Place = Int where 0 <= it <= 6
data Pull { kind: CurveKind, place: Place, estimate: Estimate, level: Level, age: u8 }

// A study that someone could reach by dragging its handles.
fn pulled(species: Species, pulls: [Pull]) -> Study {
  var study = Study(species)
  for pull in pulls {
    curve = study.curves.curve(pull.kind)
    index = pull.place % curve.points.size
    point = Point {
      ..curve.points[index].pulled(pull.estimate, pull.level),
      age: Int(pull.age) % 70,
    }

    study = study.with_curve(pull.kind, curve.with_point(index, point))
  }

  study
}

test "however the curves are pulled, every figure is a number and the estimates stay in order" (
  species: Species,
  pulls: List<Pull>,
) {
  set_time_limit(120s)
  study = pulled(species, pulls)
  outlook = Forecast(study, [])
  expect outlook.low.factor <= outlook.best.factor <= outlook.high.factor
  expect outlook.high.adults.all(adults => adults.is_finite() and adults >= 0.0)
  for measure in [Measure.share, Measure.worth] {
    readings = measure.read(study.life(:best), stages(study.subject)) else continue
    expect readings.by_age.all(value => value.is_finite() and value >= 0.0)
    if measure == :share { expect (readings.by_stage.sum() - 100.0).abs() < 1e-6 }
  }
}

test "the forecast stops declining at just the effort that's said to be enough" (
  species: Species,
  pulls: List<Pull>,
) {
  set_time_limit(120s)
  study = pulled(species, pulls)
  for index, found in assess(study) {
    match found.best {
      :nothing => expect factor_with(study, index, 0) >= 1.0
      :at_least(least) => {
        expect factor_with(study, index, least - 1) < 1.0 <= factor_with(study, index, least)
      }
      :insufficient => expect factor_with(study, index, found.protection.maximum) < 1.0
    }
  }
}

fn factor_with(study: Study, index: Size, effort: Int) -> F64 {
  future(study, with_effort(study.plan, index, effort), :best).factor
}

// Gives each of the study's three protections a percentage of its maximum.
fn with_efforts(take study: Study, shares: (Percent, Percent, Percent)) -> Study {
  for index, share in [shares.0, shares.1, shares.2] {
    study.plan = with_effort(study.plan, index, study.plan[index].maximum * share / 100)
  }

  study
}

// Two years in either order, or a first year and none.
type Span = (PlanYear, PlanYear?)

fn with_years(take study: Study, spans: [Span; 3]) -> Study {
  for index, (one, other) in spans {
    study.plan[index].years = Years {
      first: min(one, other else one),
      last: other.map(it => max(it, one)),
    }
  }

  study
}

// The textbook's Leslie matrix. Its first row lays the eggs, and the others move the survivors up.
fn leslie_matrix(life: LifeTable) -> List<List<F64>> {
  var matrix = List.filled(life.size, List.filled(life.size, 0.0))
  for age in 1..life.size {
    survival = F64(life[age - 1].survival) / 1e9
    matrix[age][age - 1] = survival
    matrix[0][age - 1] = survival * F64(life[age].eggs) / 2000.0
  }

  matrix
}

fn times(matrix: [List<F64>], females: [F64]) -> List<F64> {
  matrix.map(row => List.filled_by(females.size, age => row[age] * females[age]).sum())
}

test "every year of a forecast is the Leslie matrix times the year before" (
  species: Species,
  pulls: List<Pull>,
  shares: (Percent, Percent, Percent),
  estimate: Estimate,
) {
  set_time_limit(120s)
  expect_leslie_years(with_efforts(pulled(species, pulls), shares), estimate)
}

test "each year's Leslie matrix has just the protections in force that year" (
  species: Species,
  shares: (Percent, Percent, Percent),
  spans: [Span; 3],
  estimate: Estimate,
) {
  set_time_limit(120s)
  expect_leslie_years(with_years(with_efforts(Study(species), shares), spans), estimate)
}

test "a forecast follows the Leslie matrix down to numbers too small to hold" {
  // Each year leaves one egg for every 2,000 of the year before.
  study = pulled(:green, [
    Pull { kind: :breeding, place: 3, estimate: :best, level: 0, age: 0 },
    Pull { kind: :survival, place: 0, estimate: :high, level: 0, age: 0 },
    Pull { kind: :breeding, place: 2, estimate: :high, level: 0, age: 0 },
    Pull { kind: :survival, place: 0, estimate: :best, level: 1, age: 0 },
    Pull { kind: :breeding, place: 6, estimate: :high, level: 0, age: 4 },
    Pull { kind: :breeding, place: 4, estimate: :best, level: 0, age: 0 },
    Pull { kind: :breeding, place: 0, estimate: :best, level: 1, age: 0 },
    Pull { kind: :survival, place: 1, estimate: :high, level: 0, age: 0 },
  ])

  expect_leslie_years(study, :low)
}

// A float loses its digits as it nears 1e-308, so there the two sums can differ by any share.
fn agrees(found: F64, expected: F64) -> Bool {
  (found - expected).abs() <= max(expected * 1e-9, 1e-308)
}

fn expect_leslie_years(study: Study, estimate: Estimate) {
  life = study.life(estimate)
  found = future(study, study.plan, estimate)
  var females = study.today()
  for year in 0..=100 {
    adults = females[study.subject.adult_age()..].sum()
    expect agrees(found.females[year][0], females[0])
    expect agrees(found.adults[year], adults)
    in_force = study.plan.filter(it => it.years.first <= year + 1 <= (it.years.last else 1000))
    females = times(leslie_matrix(protected(life, in_force)), females)
  }
}

test "the long-run growth rate is the one that the adults settle into, whatever the years" (
  shares: (Percent, Percent, Percent),
  spans: [Span; 3],
) {
  set_time_limit(120s)
  study = with_years(with_efforts(Study(:ridley), shares), spans)
  females = project(study.today(), yearly_lives(study.life(:best), study.plan, 600))
  change = study.adults_in(females[600]) / study.adults_in(females[599])
  expect (change - future(study, study.plan, :best).factor).abs() < 1e-6
}

test "the plan's share surviving from birth is what the forecast leaves of today's eggs" (
  species: Species,
  shares: (Percent, Percent, Percent),
  spans: [Span; 3],
) {
  study = with_years(with_efforts(Study(species), shares), spans)
  females = future(study, study.plan, :best).females
  for age, share in shares_from_birth(for_todays_eggs(study.life(:best), study.plan)) {
    // Each year rounds away less than one of a billion eggs.
    expect (females[age][age] / females[0][0] - share).abs() <= F64(age) * 1e-9
  }
}
