// How far rounding can move the verdict on a life table and a plan. The page rounds the turtles
// that a plan saves down to a billionth, and its billion eggs down to whole turtles. This works out
// the same answer in exact fractions, and bounds the difference. None of it runs.
import ./life_table {
  Chance, Eggs, LifeTable, alive_at, certain, cohort, is_sustained, laid_before,
}
import ./plan { protected, survival_under }
import ./protection { Protection }

part proofs/rounding

spec fn power(base: Int, times: Int) -> Int {
  require base > 0, times >= 0
  decreases times
  claim result > 0

  if times == 0 { 1 } else { power(base, times - 1) * base }
}

// The denominator of a chance that this many protections have each taken a percentage of.
spec fn whole(count: Size) -> Int {
  claim result > 0

  certain * power(100, count)
}

// The chance of dying that the plan's first `count` protections leave, out of `whole(count)`.
spec fn exact_deaths(plan: [Protection], count: Size, survival: Chance, age: Int) -> Int {
  require count <= plan.size
  decreases count
  claim 0 <= result <= whole(count)

  if count == 0 { return certain - survival }
  last = plan[count - 1]
  percent_left = if last.youngest <= age <= last.oldest { 100 - last.effort } else { 100 }
  exact_deaths(plan, count - 1, survival, age) * percent_left
}

// The chance of living from this age to the next, out of `whole(plan.size)`.
spec fn exact_survival(life: LifeTable, plan: [Protection], age: Size) -> Int {
  require age < life.size
  claim result >= 0

  whole(plan.size) - exact_deaths(plan, plan.size, life[age].survival, age)
}

spec fn denominator(plan: [Protection], age: Size) -> Int { power(whole(plan.size), age) }

// An egg's chance of living to this age, out of `denominator(plan, age)`.
spec fn exact_alive(life: LifeTable, plan: [Protection], age: Size) -> Int {
  require age <= life.size
  decreases age
  claim result >= 0

  if age == 0 {
    1
  } else {
    exact_alive(life, plan, age - 1) * exact_survival(life, plan, age - 1)
  }
}

// The thousandths of an egg that she can expect to lay before this age, over the same denominator.
spec fn exact_laid(life: LifeTable, plan: [Protection], age: Size) -> Int {
  require age <= life.size
  decreases age

  if age == 0 { return 0 }
  last_year = exact_alive(life, plan, age - 1) * life[age - 1].eggs
  (exact_laid(life, plan, age - 1) + last_year) * whole(plan.size)
}

// With nothing rounded, a billion female eggs leave at least this many in the next generation.
pub spec fn leaves_at_least(life: LifeTable, plan: [Protection], daughters: Int) -> Bool {
  opaque

  // It takes two eggs, which is 2,000 thousandths, to make a daughter.
  1_000_000_000 * exact_laid(life, plan, life.size)
    >= daughters * 2000 * denominator(plan, life.size)
}

// A case worked by hand, to check the definitions. Two protections leave 0.9 × 0.5 × 0.8 of the
// eggs to die, so 64% live to lay 5 eggs, which makes 1.6 daughters for each.
pub proof fn a_worked_case(life: LifeTable, first: Protection, second: Protection) {
  require life.size == 2, life[0].survival == 100_000_000, life[0].eggs == 0, life[1].eggs == 5000
  require first.youngest == 0, first.effort == 50, second.youngest == 0, second.effort == 20
  claim leaves_at_least(life, [first, second], 1_600_000_000)
  claim not leaves_at_least(life, [first, second], 1_600_000_001)

  plan = [first, second]
  prove exact_alive(life, plan, 1) == 6_400_000_000_000
  prove exact_laid(life, plan, 1) == 0
}

// A decline may really be growth, but only by the daughters of one turtle for each year of age, and
// under a plan by a ten-millionth for each year as well.
pub proof fn a_decline_is_nearly_exact(
  life: LifeTable,
  plan: [Protection],
  most_eggs: Eggs,
  daughters: Int,
) {
  require every rates in life { rates.eggs <= most_eggs }
  require daughters * 4000 * surely_kept(plan, life.size - 1)
    >= 10_000_000 * (cohort * 4000 + most_eggs * life.size * (life.size - 1))
  require not is_sustained(protected(life, plan))
  claim not leaves_at_least(life, plan, daughters)

  rounded = protected(life, plan)
  kept = surely_kept(plan, life.size - 1)
  few_eggs_are_lost(life, plan, rounded, most_eggs, life.size)
  scaled(
    10_000_000 * (2 * laid_before(rounded, life.size) + most_eggs * life.size * (life.size - 1))
      + 1,
    daughters * 4000 * kept,
    denominator(plan, life.size),
  )
}

// A decline that's said to be halted really is.
pub proof fn a_halt_is_exact(life: LifeTable, plan: [Protection]) {
  require is_sustained(protected(life, plan))
  claim leaves_at_least(life, plan, 1_000_000_000)

  rounded = protected(life, plan)
  no_eggs_are_gained(life, plan, rounded, life.size)
  scaled(cohort * 2000, laid_before(rounded, life.size), denominator(plan, life.size))
}

// What a growth rate says about the exact answer, for any study. Where the rate is said to be
// enough, each female egg leaves at least 1. Where it isn't, she leaves under 1.00125, with a plan
// or without, or under 1.0026 if the oldest age is past 70.
pub spec fn is_nearly_exact(is_rate_enough: Bool, life: LifeTable, plan: [Protection]) -> Bool {
  if is_rate_enough { return leaves_at_least(life, plan, 1_000_000_000) }
  not leaves_at_least(life, plan, if life.size <= 71 { 1_001_250_000 } else { 1_002_600_000 })
}

pub proof fn the_verdict_is_nearly_exact(life: LifeTable, plan: [Protection]) {
  require life.size <= 101
  claim is_nearly_exact(is_sustained(protected(life, plan)), life, plan)

  if is_sustained(protected(life, plan)) {
    a_halt_is_exact(life, plan)
  } else if life.size <= 71 {
    a_decline_is_nearly_exact(life, plan, 1_000_000, 1_001_250_000)
  } else {
    a_decline_is_nearly_exact(life, plan, 1_000_000, 1_002_600_000)
  }
}

// If no female lays more than 210 eggs a year, a decline leaves under 1.00027, or under 1.00055
// if the oldest age is past 70.
pub proof fn fewer_eggs_leave_less_doubt(life: LifeTable, plan: [Protection]) {
  require life.size <= 101, every rates in life { rates.eggs <= 210_000 }
  require not is_sustained(protected(life, plan))

  spec bound = if life.size <= 71 { 1_000_270_000 } else { 1_000_550_000 }
  claim not leaves_at_least(life, plan, bound)

  a_decline_is_nearly_exact(life, plan, 210_000, bound)
}
