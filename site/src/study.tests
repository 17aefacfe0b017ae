import ./growth { growth_factor }
import ./helpers
import ./need { Need, need_alone }
import ./population { next_year }

// The expected numbers in this file come from a separate calculation, in floating point.

fn yearly_changes(species: Species) -> List<Text> {
  Estimate.all.map(
    estimate => ((growth_factor(Study(species).life(estimate)) - 1.0) * 100.0).to_fixed(2)
  )
}

test "each species' growth at its low, best and high estimates" {
  expect yearly_changes(:loggerhead) == ["-6.75", "-3.58", "-0.48"]
  expect yearly_changes(:green) == ["-4.15", "-1.29", "1.44"]
  expect yearly_changes(:ridley) == ["-7.07", "-2.01", "2.94"]
  expect yearly_changes(:leatherback) == ["-13.82", "-9.60", "-5.52"]
}

fn needs(species: Species) -> List<Need> {
  study = Study(species)
  study.plan.map(protection => need_alone(study.lineage(:best), protection))
}

test "each species has a different answer" {
  expect needs(:loggerhead) == [:insufficient, :at_least(57), :at_least(28)]
  expect needs(:green) == [:at_least(12), :insufficient, :insufficient]
  expect needs(:ridley) == [:at_least(11), :at_least(29), :at_least(10)]
  expect needs(:leatherback) == [:insufficient, :insufficient, :insufficient]
}

test "today's population has the adults that were counted, and its ages have settled" (
  species: Species,
  adults_today: Adults,
) {
  study = Study { ..Study(species), adults_today }
  expect (study.adults_in(study.today()) / F64(adults_today) - 1.0).abs() < 1e-9

  life = study.life(:best)
  for age, count in next_year(study.today(), life) {
    expect (count / study.today()[age] - growth_factor(life)).abs() < 1e-9
  }
}

test "neither the curves nor the plan change who is alive today" {
  study = Study(each(Species.all))
  flat = curve.curve_of([(0, 500, 600, 700), (study.subject.oldest(), 500, 600, 700)])
  fertile = curve.curve_of([(1, 5, 6, 7), (study.subject.oldest(), 5, 6, 7)])
  plan = study.plan.map(protection => Protection { ..protection, effort: protection.maximum })
  expect Study { ..study, curves: Curves { survival: flat, breeding: fertile }, plan }.today()
    == study.today()
}

test "a study reads back from JSON" (species: Species) {
  expect json.try_decode<Study>(json.encode(Study(species))) == Study(species)
}

test "a study that breaks a rule isn't read" {
  (from, to) = each(
    (`"low":400`, `"low":451`),
    (`"high":500`, `"high":1001`),
    (`"age":8`, `"age":16`),
    (`"age":54`, `"age":60`),
    (`"age":54,"low":120`, `"age":55,"low":120`),
    (`{"age":0,"low":400,"best":450,"high":500},`, ""),
    (`"age":1,"low":0`, `"age":0,"low":0`),
    (`"id":1`, `"id":0`),
    (`"id":2`, `"id":6`),
    (`"effort":0`, `"effort":91`),
    (`"oldest":54`, `"oldest":55`),
    ("loggerhead", "green"),
  )
  expect json.try_decode<Study>(json.encode(Study(:loggerhead)).replace(from, to)) is none
}

test "a study that was saved before there were populations reads as it did" {
  saved = """
    \{"species":"ridley","survival":\{"points":[\{"age":0,"low":1,"best":2,"high":3},
    \{"age":36,"low":4,"best":5,"high":6}]},"breeding":\{"points":[\{"age":1,"low":0,"best":0,"high":0},
    \{"age":36,"low":7,"best":8,"high":9}]},"adults_today":5500,"plan":[]}
    """
  study = json.decode<Study>(saved)
  expect study.subject == :species(:ridley) and study.today() == Study(:ridley).today()
  expect json.encode(study) == saved.replace("\n", "")
}

test "a population is read and written in the shape that old saves and links have" {
  saved = """
    \{"own":\{"id":7,"population":"Cove","adult_age":2,"oldest":5},
    "survival":\{"points":[\{"age":0,"low":1,"best":2,"high":3},\{"age":5,"low":4,"best":5,"high":6}]},
    "breeding":\{"points":[\{"age":1,"low":0,"best":0,"high":0},\{"age":5,"low":7,"best":8,"high":9}]},
    "adults_today":60,"plan":[],"settled_from":\{
    "past_survival":\{"points":[\{"age":0,"low":0,"best":90,"high":90},\{"age":5,"low":0,"best":70,"high":70}]},
    "past_breeding":\{"points":[\{"age":1,"low":0,"best":0,"high":0},\{"age":5,"low":0,"best":50,"high":50}]}}}
    """
  study = json.decode<Study>(saved)
  expect study.subject.population().map(it => (it.id, it.name, it.adult_age, it.oldest))
    == some((7, "Cove", 2, 5))
  expect study.life(:best)[5] == life_table.Rates { survival: 5_000_000, eggs: 8000 }
  expect study.past_life()[5] == life_table.Rates { survival: 70_000_000, eggs: 50_000 }
  expect json.encode(study) == saved.replace("\n", "")
}

test "a population that breaks a rule isn't read" {
  (from, to) = each(
    (`"Cove"`, `"green"`),
    (`"Cove"`, `"Cove "`),
    (`"adult_age":25`, `"adult_age":1`),
    (`"adult_age":25`, `"adult_age":81`),
    (`"adult_age":25,"oldest":80`, `"adult_age":25,"oldest":81`),
    (`"own"`, `"species":"green","own"`),
    (`"own"`, `"other"`),
    (`"settled_from"`, `"other"`),
    (
      `"past_survival":{"points":[{"age":0,"low":150,"best":200`,
      `"past_survival":{"points":[{"age":0,"low":0,"best":0`,
    ),
  )
  saved = json.encode(helpers.own_study(1, "Cove"))
  expect json.try_decode<Study>(saved) is not none
  expect json.try_decode<Study>(saved.replace(from, to)) is none
}
