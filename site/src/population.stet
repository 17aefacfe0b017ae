// Steps a population forward, a year at a time.
import ./life_table { LifeTable, Rates }

// The number of females of each age, counted just after nesting. Age 0 is that season's eggs.
// These are expected numbers, so they needn't be whole.
pub type Population = List<F64>

// A century's boom can outgrow a float, and infinity times a zero rate isn't a number. So eggs are
// counted up to this many, whose survivors are still shown as "over a trillion".
pub const most_eggs_counted = 1e300

pub fn next_year(females: Population, life: LifeTable) -> Population {
  require females.size == life.size
  claim result.size == females.size

  // Survivors advance exactly one age class. The oldest class has none to advance to.
  claim every age in 1..life.size {
    identical(result[age], females[age - 1] * life[age - 1].survival_share())
  }

  // No turtle appears from nowhere: a class is never larger than it was a year before.
  claim every age in 1..life.size {
    if 0.0 <= females[age - 1] <= 1e50 { 0.0 <= result[age] <= females[age - 1] }
  }

  var next = List.filled_by(life.size, age => {
    if age == 0 { 0.0 } else { survivors(females[age - 1], life[age - 1]) }
  })

  next[0] = min(daughters_laid(next, life), most_eggs_counted)
  next
}

fn survivors(count: F64, rates: Rates) -> F64 { count * rates.survival_share() }

fn daughters_laid(females: [F64], life: [Rates]) -> F64 {
  var daughters = 0.0
  for age, count in females { daughters += count * life[age].daughters() }
  daughters
}

// The history starts today, and each of its years is one step on from the year before, by that
// year's life table.
pub spec fn is_projection(history: [Population], today: Population, lives: [LifeTable]) -> Bool {
  history.size == lives.size + 1
    and identical(history[0], today)
    and (every females in history { females.size == today.size })
    and every year, life in lives {
      life.size == today.size and identical(history[year + 1], next_year(history[year], life))
    }
}

// Returns the population today, and after each of the years that has a life table.
pub fn project(today: Population, lives: [LifeTable]) -> List<Population> {
  require every life in lives { life.size == today.size }
  claim is_projection(result, today, lives)
  claim result.size == lives.size + 1 and identical(result[0], today)
  claim every year in 0..=lives.size { result[year].size == today.size }
  claim every year, life in lives {
    every age in 1..life.size {
      identical(result[year + 1][age], result[year][age - 1] * life[age - 1].survival_share())
    }
  }

  var history: List<Population> = [today]
  for year, life in lives { history.push(next_year(history[year], life)) }
  history
}

pub fn count_from(females: [F64], youngest: Size) -> F64 { females[youngest..].sum() }
