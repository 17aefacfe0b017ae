// A life table gives a turtle's odds at each age, and says whether a generation replaces itself.
// It's all in whole numbers, so that the verdicts which rest on it can be proved.

pub const certain = 1_000_000_000
pub const thousandths_per_egg = 1000
pub const cohort = 1_000_000_000

// A chance, in billionths. That's fine enough for a plan's rounding to count for next to nothing.
pub type Chance = Int where 0 <= it <= certain

// What a female lays in an average year, in thousandths of an egg.
pub type Eggs = Int where 0 <= it <= 1000 * thousandths_per_egg

// `survival` is the chance of living from this age to the next.
pub data Rates { survival: Chance, eggs: Eggs }

// There's a row for each age, and age 0 is the egg. No turtle outlives the last row.
pub type LifeTable = List<Rates> where 2 <= it.size <= 200

pub type Survivors = Int where 0 <= it <= cohort

// Half of all eggs are female, and only females are counted.
pub const eggs_per_daughter = 2

// How many of the cohort's eggs live to this age.
pub spec fn alive_at(life: [Rates], age: Int) -> Int {
  require 0 <= age <= life.size
  decreases age
  claim 0 <= result <= cohort

  if age == 0 { cohort } else { alive_at(life, age - 1) * life[age - 1].survival / certain }
}

// All that the cohort lays before it reaches this age, in thousandths of an egg.
pub spec fn laid_before(life: [Rates], age: Int) -> Int {
  require 0 <= age <= life.size
  decreases age

  if age == 0 {
    0
  } else {
    laid_before(life, age - 1) + alive_at(life, age - 1) * life[age - 1].eggs
  }
}

// The cohort leaves at least as many female eggs as it began with.
pub spec fn is_sustained(life: [Rates]) -> Bool {
  laid_before(life, life.size) >= cohort * eggs_per_daughter * thousandths_per_egg
}

// Follows a billion eggs, and returns how many are still alive at each age.
pub fn survivorship(life: LifeTable) -> List<Survivors> {
  claim result.size == life.size and result[0] == cohort
  claim every age in 0..life.size { result[age] == alive_at(life, age) }

  // The share surviving from birth never rises with age.
  claim every older in 0..life.size {
    every younger in 0..older { result[older] <= result[younger] }
  }

  var counts = List<Survivors>(), alive: Survivors = cohort
  for rates in life {
    counts.push(alive)
    alive = alive * rates.survival / certain
  }

  counts
}

// The survivors as the chart and the life table give them, as shares of the eggs.
pub fn shares_from_birth(life: LifeTable) -> List<F64> {
  claim result.size == life.size and result[0] == 1.0
  claim every age in 0..life.size { identical(result[age], F64(alive_at(life, age)) / 1e9) }
  claim every age in 1..life.size { 0.0 <= result[age] <= result[age - 1] }

  survivorship(life).map(alive => F64(alive) / F64(cohort))
}

// Says whether the population holds steady or grows in the long run.
pub fn replaces_itself(life: LifeTable) -> Bool {
  claim result == is_sustained(life)

  var laid = 0
  for age, alive in survivorship(life) { laid += alive * life[age].eggs }
  laid >= cohort * eggs_per_daughter * thousandths_per_egg
}

pub spec fn is_no_worse(better: [Rates], worse: [Rates]) -> Bool {
  better.size == worse.size and every age in 0..worse.size {
    better[age].survival >= worse[age].survival and better[age].eggs >= worse[age].eggs
  }
}

// Higher survival or more eggs can't turn a steady population into a declining one.
pub proof fn better_odds_never_hurt(better: [Rates], worse: [Rates]) {
  require is_no_worse(better, worse)
  claim if is_sustained(worse) { is_sustained(better) }

  better_odds_lay_more(better, worse, worse.size)
}

proof fn better_odds_lay_more(better: [Rates], worse: [Rates], age: Size) {
  require is_no_worse(better, worse), age <= worse.size
  claim alive_at(better, age) >= alive_at(worse, age)
  claim laid_before(better, age) >= laid_before(worse, age)

  if age > 0 { better_odds_lay_more(better, worse, age - 1) }
}

pub fn Rates.survival_share(self) -> F64 {
  claim identical(result, F64(@survival) / 1e9)

  F64(@survival) / F64(certain)
}

pub fn Rates.eggs_a_year(self) -> F64 { F64(@eggs) / F64(thousandths_per_egg) }
pub fn Rates.daughters(self) -> F64 { @eggs_a_year() / F64(eggs_per_daughter) }
