// Steps a population forward, a year at a time.
import ./life_table { LifeTable, Rates }

// The number of females of each age, counted just after nesting. Age 0 is that season's eggs.
// These are expected numbers, so they needn't be whole.
pub type Population = List<F64>

// A century's boom can outgrow a float, and infinity times a zero rate isn't a number. So eggs are
// counted up to this many, whose survivors are still shown as "over a trillion".
pub const most_eggs_counted = 1e300

pub fn next_year(females: Population, life: LifeTable) -> Population {
  require females.size == life.size
  claim result.size == females.size

  // Survivors advance exactly one age class. The oldest class has none to advance to.
  claim every age in 1..life.size {
    identical(result[age], females[age - 1] * life[age - 1].survival_share())
  }

  // No turtle appears from nowhere: a class is never larger than it was a year before.
  claim every age in 1..life.size {
    if 0.0 <= females[age - 1] <= 1e50 { 0.0 <= result[age] <= females[age - 1] }
  }

  var next = List.filled_by(life.size, age => {
    if age == 0 { 0.0 } else { survivors(females[age - 1], life[age - 1]) }
  })

  next[0] = min(daughters_laid(next, life), most_eggs_counted)
  next
}

fn survivors(count: F64, rates: Rates) -> F64 { count * rates.survival_share() }

fn daughters_laid(females: [F64], life: [Rates]) -> F64 {
  var daughters = 0.0
  for age, count in females { daughters += count * life[age].daughters() }
  daughters
}

// The history starts today, and each of its years is one step on from the year before.
pub spec fn is_projection(
  history: [Population],
  today: Population,
  life: LifeTable,
  years: Size,
) -> Bool {
  history.size == years + 1
    and identical(history[0], today)
    and (every females in history { females.size == life.size })
    and every year in 0..years { identical(history[year + 1], next_year(history[year], life)) }
}

// Returns the population today, and after each year up to `years`.
pub fn project(today: Population, life: LifeTable, years: Size) -> List<Population> {
  require today.size == life.size
  claim is_projection(result, today, life, years)
  claim result.size == years + 1 and identical(result[0], today)
  claim every year in 0..=years { result[year].size == life.size }
  claim every year in 0..years {
    every age in 1..life.size {
      identical(result[year + 1][age], result[year][age - 1] * life[age - 1].survival_share())
    }
  }

  var history: List<Population> = [today]
  for year in 0..years { history.push(next_year(history[year], life)) }
  history
}

pub fn count_from(females: [F64], youngest: Size) -> F64 { females[youngest..].sum() }
