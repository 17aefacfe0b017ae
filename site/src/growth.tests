import ./helpers { life_of }
import ./population { project }

fn is_close(found: F64, expected: F64) -> Bool { (found - expected).abs() <= 1e-9 }

test "Fibonacci's rabbits grow by the golden ratio" {
  life = life_of([(100, 0), (100, 2), (0, 2)])
  expect is_close(growth_factor(life), (1.0 + (5.0).sqrt()) / 2.0)
}

test "a population that a quarter replaces itself in two years halves each year" {
  life = life_of([(10, 0), (50, 0), (0, 10)])
  expect is_close(growth_factor(life), 0.5)
  expect is_close(years_to_halve_or_double(0.5), 1.0)
}

test "exact replacement is a factor of 1" {
  expect is_close(growth_factor(life_of([(10, 0), (50, 0), (0, 40)])), 1.0)
}

test "the most fertile life is within the search" {
  life = life_of(List.filled_by(200, age => (100, if age == 0 { 0 } else { 1000 })))
  expect is_close(growth_factor(life), 501.0)
}

test "with no eggs, or no way to live to lay them, there's no growth to share out" {
  life = life_of(each([(90, 0), (90, 0), (90, 0)], [(90, 0), (0, 0), (90, 500)]))
  expect growth_factor(life) == 0.0 and contributions(life) is none
}

test "each age's share and worth, worked by hand" {
  // Half the daughters are laid at age 1 and half at age 2, and the population is steady.
  ages = contributions(life_of([(10, 0), (50, 10), (0, 20)])) else panic("it breeds")
  expect ages.map(age => age.share.to_fixed(3)) == ["0.667", "0.333", "0.000"]
  expect ages.map(age => age.worth.to_fixed(3)) == ["1.000", "10.000", "10.000"]
}

test "ages that no egg reaches have no share of growth, however much they're worth" {
  life = life_of([(1, 0), (0, 1)] + List.filled(198, (100, 1000)))
  ages = contributions(life) else panic("it breeds")
  expect is_close(ages[0].share, 1.0)
  expect ages[2..].all(age => age.share == 0.0 and age.worth >= 500.0)
}

type Percent = Int where 20 <= it <= 99
type Clutch = Int where 1 <= it <= 40

// Every age but the egg breeds, so that the ages settle within a few hundred years.
fn breeding_life(egg: Percent, later: [(Percent, Clutch)]) -> LifeTable {
  var rows: List<(Int, Int)> = [(egg, 0), (50, 3)]
  for (percent, eggs) in later[..min(later.size, 4)] { rows.push((percent, eggs)) }
  life_of(rows)
}

test "stepping forward ends up growing by the factor, with the settled ages" (
  egg: Percent,
  later: List<(Percent, Clutch)>,
) {
  life = breeding_life(egg, later)
  factor = growth_factor(life)
  years = project(List.filled(life.size, 1.0), List.filled(400, life))
  expect (years[400][0] / years[399][0] - factor).abs() < 1e-6
  for age, count in settled_ages(life, factor) {
    expect (years[400][age] / years[400][0] - count).abs() < 1e-6
  }
}

test "a turtle's worth is her descendants in the far future, over an egg's" (
  egg: Percent,
  later: List<(Percent, Clutch)>,
) {
  life = breeding_life(egg, later)
  from_egg = descendants(life, 0)
  for age, found in contributions(life) else panic("it breeds") {
    // The count is taken after nesting, so her eggs of this season are added to it.
    expected = descendants(life, age) / from_egg + life[age].daughters()
    expect (found.worth - expected).abs() < 1e-5
  }
}

fn descendants(life: LifeTable, age: Int) -> F64 {
  project(
    List.filled_by(life.size, other => if other == age { 1.0 } else { 0.0 }),
    List.filled(400, life),
  )[400][0]
}

test "an age's share is how the factor responds to a nudge in its survival" (
  egg: Percent,
  later: List<(Percent, Clutch)>,
) {
  life = breeding_life(egg, later)
  for age, found in contributions(life) else panic("it breeds") {
    var nudged = life
    nudged[age].survival += life[age].survival / 10_000
    response = (growth_factor(nudged) / growth_factor(life) - 1.0) * 10_000.0
    expect (found.share - response).abs() < 1e-3
  }
}

type Quarters = Int where 0 <= it <= 4
type Brood = Int where 0 <= it <= 40

test "at every age, reached or not, a turtle is worth the daughters that she can expect" (
  rows: [(Quarters, Brood); 6],
) {
  life =
    life_of(List.filled_by(6, age => (rows[age].0 * 25, if age == 0 { 0 } else { rows[age].1 })))
  factor = growth_factor(life)
  ages = contributions(life) else {
    for age, alive in life_table.survivorship(life) { expect alive * life[age].eggs == 0 }
    return
  }

  for age, found in ages {
    // This follows one turtle forward. Each year counts for less as the population grows.
    var alive = 1.0, daughters = 0.0
    for years, rates in life[age..] {
      daughters += alive * F64(rates.eggs) / 2000.0 / factor.powi(years)
      alive *= F64(rows[age + years].0) / 4.0
    }

    expect (found.worth - daughters).abs() <= daughters * 1e-9
  }
}

test "ages past the last laying have no share, though a century of them outnumbers any float" {
  // Each age has 2,000 times as many turtles as the one before.
  life = [Rates { survival: 1_000_000, eggs: 0 }] + life_of([(100, 1)] + List.filled(99, (100, 0)))
  ages = contributions(life) else panic("it breeds")
  expect is_close(ages[0].share, 1.0) and ages[1..].all(age => age.share == 0.0)
}

test "the mix has settled even in a near tie that counts as a decline" {
  life: LifeTable = [Rates { survival: 21_000, eggs: 0 }]
    + List.filled(100, Rates { survival: 999_999_000, eggs: 954_631 })
  mix = settled_mix(life)
  expect growth_factor(life) < 1.0
  for age, count in population.next_year(mix, life) {
    expect (count / mix[age]).to_fixed(6) == "1.000046"
  }
}
