// The long run: how fast a population grows once its ages have settled, and what each age adds.
import ./life_table { LifeTable, Rates, is_sustained, replaces_itself }

// No life table grows faster, since a female has at most 500 daughters a year.
const fastest_growth = 512.0
const halvings = 56

// What the population is multiplied by each year, which ecologists call lambda. It's the rate at
// which an egg is worth exactly one egg, and so solves the Euler-Lotka equation.
pub fn growth_factor(life: LifeTable) -> F64 {
  // Rounding never makes this disagree with the verdict on whether the population declines.
  claim (result >= 1.0) == is_sustained(life)

  if replaces_itself(life) { solve(life, 1.0, fastest_growth) } else { solve(life, 0.0, 1.0) }
}

fn solve(life: LifeTable, from: F64, below: F64) -> F64 {
  require from < below
  claim from <= result < below

  var low = from, high = below
  for _ in 0..halvings {
    invariant from <= low < high <= below

    middle = (low + high) / 2.0
    if not (low < middle < high) { break }
    if worth_of_egg(life, middle) >= 1.0 { low = middle } else { high = middle }
  }

  low
}

// The daughters that a female has this season and later, given what she'd be worth a year older.
// Later ones count for less in a population that's growing by `factor`, and for more in one that's
// shrinking.
fn worth_given(rates: Rates, a_year_older: F64, factor: F64) -> F64 {
  // With a tiny factor the next age's worth can be infinite, and zero times that isn't a number.
  if rates.survival == 0 { return rates.daughters() }
  rates.daughters() + rates.survival_share() * a_year_older / factor
}

// A drag runs this thousands of times a frame, so it doesn't build the list that the next one does.
fn worth_of_egg(life: LifeTable, factor: F64) -> F64 {
  var worth = 0.0
  for age in reverse 0..life.size { worth = worth_given(life[age], worth, factor) }
  worth
}

fn worth_by_age(life: LifeTable, factor: F64) -> List<F64> {
  var worth = List.filled(life.size + 1, 0.0)
  for age in reverse 0..life.size { worth[age] = worth_given(life[age], worth[age + 1], factor) }
  worth[..life.size]
}

// How many females there are of each age for each female egg, once the ages have settled.
fn settled_ages(life: LifeTable, factor: F64) -> List<F64> {
  var counts: List<F64> = [1.0]
  for age in 1..life.size {
    counts.push(counts[age - 1] * life[age - 1].survival_share() / factor)
  }

  counts
}

// The same ages, as shares of the largest class. Over a long life the classes can differ by more
// than a float holds, so this goes by their logarithms. Some turtle has to live to lay.
pub fn settled_mix(life: LifeTable) -> List<F64> {
  claim result.size == life.size

  // Unlike `growth_factor`, this doesn't count a near tie as a decline, which would leave a ripple.
  is_growing = worth_of_egg(life, 1.0) >= 1.0
  factor = if is_growing { solve(life, 1.0, fastest_growth) } else { solve(life, 0.0, 1.0) }
  var logs: List<F64> = [0.0], largest = 0.0
  for age in 1..life.size {
    logs.push(logs[age - 1] + (life[age - 1].survival_share() / factor).ln())
    largest = max(largest, logs[age])
  }

  logs.map(log => (log - largest).exp())
}

pub data Contribution {
  // This age's share of the growth rate's response to survival, which is called its elasticity.
  // The shares add up to 1.
  share: F64,
  // How many eggs it takes to add as much to the future as one turtle of this age does. That's
  // called her reproductive value. It goes by what she'll lay, whether or not an egg reaches her
  // age, and where none does it can be vast.
  worth: F64,
}

// Returns a contribution for each age, or none if no turtle lives to lay an egg.
pub fn contributions(life: LifeTable) -> List<Contribution>? {
  factor = growth_factor(life)
  if factor == 0.0 { return none }
  (counts, worth) = (settled_ages(life, factor), worth_by_age(life, factor))

  // Surviving an age matters as much as the turtles who come through it are worth.
  at_stake = List.filled_by(life.size, age => {
    // Either can be infinite where the other is zero.
    if age + 1 < life.size and counts[age + 1] > 0.0 and worth[age + 1] > 0.0 {
      counts[age + 1] * worth[age + 1]
    } else {
      0.0
    }
  })

  total = at_stake.sum()
  List.filled_by(life.size, age => Contribution { share: at_stake[age] / total, worth: worth[age] })
}

// The years that a population takes to halve if it's shrinking, or to double if it's growing.
pub fn years_to_halve_or_double(factor: F64) -> F64 { (2.0).ln() / factor.ln().abs() }
