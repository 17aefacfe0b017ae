// When the turtles die out and when they can't, with the inductions over the years.
part of lineage

// For a plan that starts in year 1 and lasts for good, the rate alone decides.
pub proof fn a_plan_for_good_is_never_too_late(lineage: Lineage, plan: [Protection]) {
  require lineage.life[0].eggs == 0, not has_years(plan)
  claim not starts_too_late(lineage, plan)
  claim is_halted(lineage, plan) == is_sustained(protected(lineage.life, plan))

  a_sustained_egg_can_lay(protected(lineage.life, plan))
  if can_lay(protected(lineage.life, plan), 0) {
    an_egg_that_can_always_lay_is_enough(lineage, plan, protected(lineage.life, plan))
  }
}

// Better odds in every year can't make the turtles die out.
pub proof fn better_odds_leave_turtles(
  better: Lineage,
  stronger: [Protection],
  worse: Lineage,
  weaker: [Protection],
) {
  require is_no_worse(better.life, worse.life), better.oldest_today == worse.oldest_today
  require is_no_weaker(stronger, weaker)
  claim if never_dies_out(worse, weaker) { never_dies_out(better, stronger) }

  prove every year: Size {
    every age in 0..worse.life.size {
      if has_females(worse, weaker, year, age) { has_females(better, stronger, year, age) }
    }
  } by {
    better_odds_leave_each_age(better, stronger, worse, weaker, year, age)
  }
}

pub spec fn is_no_weaker(stronger: [Protection], weaker: [Protection]) -> Bool {
  stronger.size == weaker.size and every i, it in weaker {
    stronger[i].youngest == it.youngest
      and stronger[i].oldest == it.oldest
      and stronger[i].years == it.years
      and stronger[i].effort >= it.effort
  }
}

pub proof fn a_sustained_egg_can_lay(life: LifeTable) {
  require life[0].eggs == 0
  claim if is_sustained(life) { can_lay(life, 0) }

  if not can_lay(life, 0) { a_barren_cohort_lays_nothing(life, life.size - 1) }
}

// After year `from`, no year's odds are worse than these.
spec fn is_floor(floor: LifeTable, life: LifeTable, plan: [Protection], from: Size) -> Bool {
  floor.size == life.size and every year: Size {
    if year > from { is_no_worse(protected(life, in_year(plan, year)), floor) }
  }
}

// Follows a female until she lays, then one of her eggs, and so on.
proof fn a_line_goes_on(
  lineage: Lineage,
  plan: [Protection],
  floor: LifeTable,
  from: Size,
  age: Size,
  year: Size,
) {
  require from <= year, age < lineage.life.size, is_floor(floor, lineage.life, plan, from)
  require has_females(lineage, plan, from, age), can_lay(floor, age), can_lay(floor, 0)
  decreases year - from
  claim any left in 0..lineage.life.size { has_females(lineage, plan, year, left) }

  if from < year {
    prove is_no_worse(protected(lineage.life, in_year(plan, from + 1)), floor)
    next = if floor[age + 1].eggs > 0 { 0 } else { age + 1 }
    a_line_goes_on(lineage, plan, floor, from + 1, next, year)
  }
}

proof fn every_female_has_forebears(
  lineage: Lineage,
  plan: [Protection],
  later: Size,
  age: Size,
  year: Size,
) {
  require year <= later, age < lineage.life.size, has_females(lineage, plan, later, age)
  decreases 2 * later + (if age == 0 { 1 } else { 0 })
  claim any left in 0..lineage.life.size { has_females(lineage, plan, year, left) }

  if year == later { return }
  if age > 0 {
    every_female_has_forebears(lineage, plan, later - 1, age - 1, year)
  } else {
    prove every mother in 1..lineage.life.size {
      if has_females(lineage, plan, later, mother) {
        any left in 0..lineage.life.size { has_females(lineage, plan, year, left) }
      }
    } by {
      every_female_has_forebears(lineage, plan, later, mother, year)
    }
  }
}

proof fn an_egg_that_can_always_lay_is_enough(
  lineage: Lineage,
  plan: [Protection],
  floor: LifeTable,
) {
  require is_floor(floor, lineage.life, plan, 0), can_lay(floor, 0)
  claim never_dies_out(lineage, plan)

  prove every year: Size {
    any age in 0..lineage.life.size { has_females(lineage, plan, year, age) }
  } by {
    a_line_goes_on(lineage, plan, floor, 0, 0, year)
  }
}

proof fn one_who_can_lay_is_enough(lineage: Lineage, plan: [Protection], age: Size) {
  spec long_run = protected(lineage.life, lasting(plan))

  require age < lineage.life.size, has_females(lineage, plan, latest_year, age)
  require can_lay(long_run, age), can_lay(long_run, 0)

  claim never_dies_out(lineage, plan)

  prove every year: Size {
    any left in 0..lineage.life.size { has_females(lineage, plan, year, left) }
  } by {
    if year < latest_year {
      every_female_has_forebears(lineage, plan, latest_year, age, year)
    } else {
      a_line_goes_on(lineage, plan, long_run, latest_year, age, year)
    }
  }
}

// No more eggs are laid, so each year the youngest is a year older.
proof fn with_none_who_can_lay_all_die(lineage: Lineage, plan: [Protection], passed: Size) {
  spec long_run = protected(lineage.life, lasting(plan))

  require passed <= lineage.life.size
  require every age in 0..lineage.life.size {
    not (has_females(lineage, plan, latest_year, age) and can_lay(long_run, age))
  }

  claim every age in 0..lineage.life.size {
    if has_females(lineage, plan, latest_year + passed, age) {
      age >= passed and not can_lay(long_run, age)
    }
  }

  if passed > 0 { with_none_who_can_lay_all_die(lineage, plan, passed - 1) }
}

proof fn better_odds_leave_each_age(
  better: Lineage,
  stronger: [Protection],
  worse: Lineage,
  weaker: [Protection],
  year: Size,
  age: Size,
) {
  require is_no_worse(better.life, worse.life), better.oldest_today == worse.oldest_today
  require is_no_weaker(stronger, weaker)
  require age < worse.life.size, has_females(worse, weaker, year, age)
  decreases 2 * year + (if age == 0 { 1 } else { 0 })
  claim has_females(better, stronger, year, age)

  if year == 0 { return }
  if age > 0 {
    better_odds_leave_each_age(better, stronger, worse, weaker, year - 1, age - 1)
    prove can_survive(worse.life, weaker, year, age - 1)
    prove can_survive(better.life, stronger, year, age - 1)
  } else {
    prove every mother in 1..worse.life.size {
      if has_females(worse, weaker, year, mother) { has_females(better, stronger, year, mother) }
    } by {
      better_odds_leave_each_age(better, stronger, worse, weaker, year, mother)
    }
  }
}

proof fn a_barren_cohort_lays_nothing(life: LifeTable, age: Size) {
  require age < life.size, life[0].eggs == 0, not can_lay(life, 0)
  claim laid_before(life, age + 1) == 0 and (alive_at(life, age) == 0 or not can_lay(life, age))

  if age > 0 { a_barren_cohort_lays_nothing(life, age - 1) }
}
