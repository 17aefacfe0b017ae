// Whether a plan leaves any turtle who can ever lay. A growth rate can't say, since it's the same
// however late the plan starts. This goes by which ages have any females at all, and not by the
// forecast's counts, which a float can round down to none.
import ./life_table { LifeTable, alive_at, is_no_worse, is_sustained, laid_before, replaces_itself }
import ./plan { can_survive, has_years, in_year, lasting, protected }
import ./protection { Protection }
import ./years { latest_year }

part proofs/lineage

// Today's turtles and their descendants, who live by this life table where no plan protects them.
// Today there are females of every age up to `oldest_today`, and none older.
pub data Lineage { life: LifeTable, oldest_today: Size }

// There are females of this age after this many years, however few.
pub spec fn has_females(lineage: Lineage, plan: [Protection], year: Int, age: Int) -> Bool {
  require year >= 0, 0 <= age < lineage.life.size
  decreases 2 * year + (if age == 0 { 1 } else { 0 })

  if year == 0 { return age <= lineage.oldest_today }
  if age == 0 {
    return any mother in 1..lineage.life.size {
      lineage.life[mother].eggs > 0 and has_females(lineage, plan, year, mother)
    }
  }

  has_females(lineage, plan, year - 1, age - 1)
    and protected(lineage.life, in_year(plan, year))[age - 1].survival > 0
}

// However long you wait, some turtle is alive.
pub spec fn never_dies_out(lineage: Lineage, plan: [Protection]) -> Bool {
  every year: Size {
    any age in 0..lineage.life.size { has_females(lineage, plan, year, age) }
  }
}

// A female of this age has some chance of living to an age that lays.
pub spec fn can_lay(life: LifeTable, age: Int) -> Bool {
  require 0 <= age < life.size
  decreases life.size - age

  age + 1 < life.size
    and life[age].survival > 0
    and (life[age + 1].eggs > 0 or can_lay(life, age + 1))
}

fn lives_to_lay(life: LifeTable, age: Size) -> Bool {
  require age < life.size
  claim result == can_lay(life, age)

  for older in age + 1..life.size {
    // She has come this far without laying, so the answer is the same from here.
    invariant can_lay(life, age) == can_lay(life, older - 1)

    if life[older - 1].survival == 0 { return false }
    if life[older].eggs > 0 { return true }
  }

  false
}

// Which ages have any females after this many years.
fn ages_left(lineage: Lineage, plan: [Protection], years: Size) -> List<Bool> {
  claim result.size == lineage.life.size
  claim every age in 0..lineage.life.size { result[age] == has_females(lineage, plan, years, age) }

  var left = List.filled_by(lineage.life.size, age => age <= lineage.oldest_today)
  for passed in 0..years { left = a_year_later(left, lineage.life, plan, passed + 1) }

  left
}

fn a_year_later(left: [Bool], life: LifeTable, plan: [Protection], year: Int) -> List<Bool> {
  require left.size == life.size
  claim result.size == life.size
  claim result[0] == (any mother in 1..life.size { life[mother].eggs > 0 and result[mother] })
  claim every age in 1..life.size {
    result[age] == (left[age - 1] and protected(life, in_year(plan, year))[age - 1].survival > 0)
  }

  var next = List.filled(life.size, false)
  for age in 1..life.size {
    next[age] = left[age - 1] and can_survive(life, plan, year, age - 1)
    if next[age] and life[age].eggs > 0 { next[0] = true }
  }

  next
}

// An egg could live to lay under what lasts of the plan, but no turtle who can lay is left for it.
pub fn starts_too_late(lineage: Lineage, plan: [Protection]) -> Bool {
  claim result
    == (can_lay(protected(lineage.life, lasting(plan)), 0) and not never_dies_out(lineage, plan))

  // A drag asks this hundreds of times a frame, and it's seldom that an egg needs a plan to get by.
  if lives_to_lay(lineage.life, 0) {
    proof an_egg_that_can_always_lay_is_enough(lineage, plan, lineage.life)
    return false
  }

  long_run = protected(lineage.life, lasting(plan))
  if not lives_to_lay(long_run, 0) { return false }

  // Nor is there a year to step through, if the long run starts today.
  if not has_years(plan) {
    proof an_egg_that_can_always_lay_is_enough(lineage, plan, long_run)
    return false
  }

  for age, is_left in ages_left(lineage, plan, latest_year) {
    if is_left and lives_to_lay(long_run, age) {
      proof one_who_can_lay_is_enough(lineage, plan, age)
      return false
    }
  }

  proof with_none_who_can_lay_all_die(lineage, plan, lineage.life.size)
  true
}

// In the long run a generation replaces itself, and there are turtles left to do so.
pub spec fn is_halted(lineage: Lineage, plan: [Protection]) -> Bool {
  is_sustained(protected(lineage.life, lasting(plan))) and never_dies_out(lineage, plan)
}

pub fn halts_decline(lineage: Lineage, plan: [Protection]) -> Bool {
  require lineage.life[0].eggs == 0
  claim result == is_halted(lineage, plan)

  long_run = protected(lineage.life, lasting(plan))
  proof a_sustained_egg_can_lay(long_run)
  replaces_itself(long_run) and not starts_too_late(lineage, plan)
}
