// A protection prevents a share of the deaths in a range of ages. This works out what a plan of
// them does, and how much each has to prevent to halt a decline.
import json { Json }
import ./curve { Age }
import ./life_table { Chance, LifeTable, Rates, certain, is_no_worse, is_sustained }
import ./lineage { better_odds_leave_turtles, halts_decline, is_halted }
import ./years { Years, latest_year }

pub type Percent = Int where 0 <= it <= 100, "Enter a whole number from 0 to 100."

// `effort` is the share of deaths that the team plans to prevent, and `maximum` the most it could.
pub data Protection {
  key id: Size,
  name: Text,
  youngest: Age,
  oldest: Age,
  maximum: Percent,
  effort: Percent = 0,
  years: Years = Years {},
} where youngest <= oldest and effort <= maximum

pub Protection is Json

// What a protection has to do for the population to hold steady.
pub type Need = nothing | at_least(Percent) | insufficient

// Those who are saved are rounded down to a billionth, so that rounding never halts a decline.
fn Protection.improved(self, survival: Chance, age: Int) -> Chance {
  claim if @youngest <= age <= @oldest { result >= survival } else { result == survival }

  // At its ages, it saves its share of those who would have died, and no more.
  claim if @youngest <= age <= @oldest {
    0 <= (certain - survival) * @effort - (result - survival) * 100 < 100
  }

  if age < @youngest or age > @oldest { return survival }
  survival + (certain - survival) * @effort / 100
}

// Where protections overlap, each prevents its share of the deaths that the earlier ones left.
pub spec fn survival_under(plan: [Protection], count: Int, survival: Chance, age: Int) -> Chance {
  require 0 <= count <= plan.size
  decreases count
  claim result >= survival

  if count == 0 { return survival }
  plan[count - 1].improved(survival_under(plan, count - 1, survival, age), age)
}

fn planned_survival(plan: [Protection], unprotected: Chance, age: Int) -> Chance {
  claim result == survival_under(plan, plan.size, unprotected, age)

  var survival = unprotected
  for protection in plan { survival = protection.improved(survival, age) }
  survival
}

// The life table while the whole of a plan is in force. It takes no notice of the years, so a plan
// goes through `in_year` or `lasting` first.
pub fn protected(life: LifeTable, plan: [Protection]) -> LifeTable {
  // A plan never lowers survival, and never changes the eggs.
  claim is_no_worse(result, life)
  claim every age in 0..life.size { result[age].eggs == life[age].eggs }
  claim every age in 0..life.size {
    result[age].survival == survival_under(plan, plan.size, life[age].survival, age)
  }

  List.filled_by(life.size, age => {
    Rates { ..life[age], survival: planned_survival(plan, life[age].survival, age) }
  })
}

// The plan as it stands in one year, when a protection that isn't in force prevents nothing.
pub fn in_year(plan: [Protection], year: Int) -> List<Protection> {
  claim result.size == plan.size and every i, it in plan {
    has_ended = it.years.last is some(last) and year > last
    result[i]
      == (if year < it.years.first or has_ended { Protection { ..it, effort: 0 } } else { it })
  }

  plan.map(it => if it.years.has(year) { it } else { Protection { ..it, effort: 0 } })
}

// The plan in the long run, once every protection has started and those with a last year have
// ended.
pub fn lasting(plan: [Protection]) -> List<Protection> {
  claim result.size == plan.size and every i, it in plan {
    result[i] == (if it.years.last is none { it } else { Protection { ..it, effort: 0 } })
  }

  in_year(plan, latest_year + 1)
}

// Says whether a turtle of this age has any chance of living through this year.
pub fn can_survive(life: LifeTable, plan: [Protection], year: Int, age: Size) -> Bool {
  require age < life.size
  claim result == (protected(life, in_year(plan, year))[age].survival > 0) by {
    any_effort_saves_some(in_year(plan, year), plan.size, age)
  }

  life[age].survival > 0
    or plan.any(it => it.effort > 0 and it.youngest <= age <= it.oldest and it.years.has(year))
}

// The life table of each of the next `count` years, starting with year 1.
pub fn yearly_lives(life: LifeTable, plan: [Protection], count: Size) -> List<LifeTable> {
  claim result.size == count
  claim every passed in 0..count { result[passed] == protected(life, in_year(plan, passed + 1)) }

  // A drag runs this every frame, so a table is only worked out when a protection starts or ends.
  var lives = List<LifeTable>()
  for passed in 0..count {
    if passed > 0 and plan.all(it => it.years.has(passed + 1) == it.years.has(passed)) {
      lives.push(lives[passed - 1])
    } else {
      lives.push(protected(life, in_year(plan, passed + 1)))
    }
  }

  lives
}

// The life table that today's eggs live by. They go through age 0 in year 1, age 1 in year 2, and
// so on.
pub fn for_todays_eggs(life: LifeTable, plan: [Protection]) -> LifeTable {
  claim result.size == life.size
  claim every age in 0..life.size { result[age] == protected(life, in_year(plan, age + 1))[age] }

  List.filled_by(life.size, age => {
    Rates {
      ..life[age],
      survival: planned_survival(in_year(plan, age + 1), life[age].survival, age),
    }
  })
}

pub fn with_effort(plan: [Protection], index: Size, effort: Percent) -> List<Protection> {
  require index < plan.size, effort <= plan[index].maximum
  claim result.size == plan.size and result[index] == Protection { ..plan[index], effort }
  claim every i in 0..plan.size { i == index or result[i] == plan[i] }

  List.filled_by(plan.size, i => if i == index {
    Protection { ..plan[i], effort }
  } else {
    plan[i]
  })
}

// What one protection needs, while the rest of the plan stays as it is.
pub fn need_within(life: LifeTable, oldest_today: Size, plan: [Protection], index: Size) -> Need {
  require index < plan.size, life[0].eggs == 0

  // Of the efforts up to its maximum, those that halt the decline are just those that meet the
  // need.
  claim every effort: Percent {
    if effort <= plan[index].maximum {
      is_halted(life, oldest_today, with_effort(plan, index, effort)) == result.is_met_by(effort)
    }
  }

  claim if result is :at_least(least) { 0 < least <= plan[index].maximum }

  prove every less: Percent {
    every more: Percent {
      if less <= more <= plan[index].maximum
          and is_halted(life, oldest_today, with_effort(plan, index, less)) {
        is_halted(life, oldest_today, with_effort(plan, index, more))
      }
    }
  } by {
    more_effort_never_hurts(life, oldest_today, plan, index, less, more)
  }

  if halts_decline(life, oldest_today, with_effort(plan, index, 0)) { return :nothing }
  var too_little: Percent = 0, enough = plan[index].maximum
  if not halts_decline(life, oldest_today, with_effort(plan, index, enough)) {
    return :insufficient
  }

  while enough - too_little > 1 {
    invariant is_halted(life, oldest_today, with_effort(plan, index, enough))
    invariant not is_halted(life, oldest_today, with_effort(plan, index, too_little))

    middle = (too_little + enough) / 2
    if halts_decline(life, oldest_today, with_effort(plan, index, middle)) {
      enough = middle
    } else {
      too_little = middle
    }
  }

  :at_least(enough)
}

pub fn Need.is_met_by(self, effort: Percent) -> Bool {
  match self {
    :nothing => true
    :at_least(least) => effort >= least
    :insufficient => false
  }
}

// A plan that has just this protection, at this effort.
pub fn Protection.alone(self, effort: Percent) -> List<Protection> {
  require effort <= @maximum
  claim result == [Protection { ..self, effort }]

  with_effort([self], 0, effort)
}

// What a protection needs with no help from any other.
pub fn need_alone(life: LifeTable, oldest_today: Size, protection: Protection) -> Need {
  require life[0].eggs == 0

  // It's insufficient exactly when the population still declines, or dies out, at its maximum.
  claim (result is :insufficient)
    == not is_halted(life, oldest_today, protection.alone(protection.maximum))
  claim (result is :nothing) == is_sustained(life)
  claim if result is :at_least(least) { 0 < least <= protection.maximum }
  claim every effort: Percent {
    if effort <= protection.maximum {
      is_halted(life, oldest_today, protection.alone(effort)) == result.is_met_by(effort)
    }
  }

  // A protection that ends is never said to halt a decline.
  claim if protection.years.last is not none { result is not :at_least(_) }

  proof lineage.a_plan_for_good_is_never_too_late(life, oldest_today, protection.alone(0))
  proof an_idle_plan_changes_nothing(life, protection.alone(0))

  need_within(life, oldest_today, [protection], 0)
}

// The page skips a plan whose efforts are all 0.
pub proof fn an_idle_plan_changes_nothing(life: LifeTable, plan: [Protection]) {
  require every protection in plan { protection.effort == 0 }
  claim protected(life, plan) == life

  prove every age in 0..life.size {
    survival_under(plan, plan.size, life[age].survival, age) == life[age].survival
  }
}

// In a year, survival is what it would be if the plan had only the protections in force that year.
pub proof fn only_those_in_force_count(life: LifeTable, plan: [Protection], year: Int) {
  claim protected(life, in_year(plan, year))
    == protected(life, plan.filter(it => it.years.has(year)))

  in_force = plan.filter(it => it.years.has(year))
  prove every age in 0..life.size {
    survival_under(in_year(plan, year), plan.size, life[age].survival, age)
      == survival_under(in_force, in_force.size, life[age].survival, age)
  } by {
    the_rest_save_none(plan, year, plan.size, life[age].survival, age)
  }
}

proof fn the_rest_save_none(
  plan: [Protection],
  year: Int,
  count: Size,
  survival: Chance,
  age: Int,
) {
  require count <= plan.size

  spec in_force = plan.filter(it => it.years.has(year))
  claim survival_under(in_year(plan, year), count, survival, age)
    == survival_under(in_force, plan[..count].count(it => it.years.has(year)), survival, age)

  if count > 0 {
    the_rest_save_none(plan, year, count - 1, survival, age)
    earlier = plan[..count - 1].count(it => it.years.has(year))
    if plan[count - 1].years.has(year) {
      // It comes next among those in force.
      proof filter_join(plan[..count - 1], plan[count - 1..], it => it.years.has(year))
      prove in_force[earlier] == plan[count - 1]
    } else {
      prove plan[..count].count(it => it.years.has(year)) == earlier
      prove in_year(plan, year)[count - 1].effort == 0
    }
  }
}

// If every protection starts in year 1 and lasts for good, all of them count, everywhere.
pub proof fn a_plan_for_good_is_always_in_force(life: LifeTable, plan: [Protection], year: Size) {
  require every it in plan { it.years.first == 1 and it.years.last is none }
  claim in_year(plan, year + 1) == plan and lasting(plan) == plan
  claim for_todays_eggs(life, plan) == protected(life, plan)
}

// No plan makes a worse life table come out ahead of a better one.
pub proof fn a_plan_keeps_the_order(better: LifeTable, worse: LifeTable, plan: [Protection]) {
  require is_no_worse(better, worse)
  claim if is_sustained(protected(worse, plan)) { is_sustained(protected(better, plan)) }

  prove every age in 0..worse.size {
    survival_under(plan, plan.size, worse[age].survival, age)
      <= survival_under(plan, plan.size, better[age].survival, age)
  } by {
    higher_survival_stays_higher(plan, plan.size, worse[age].survival, better[age].survival, age)
  }

  life_table.better_odds_never_hurt(protected(better, plan), protected(worse, plan))
}

proof fn higher_survival_stays_higher(
  plan: [Protection],
  count: Size,
  lower: Chance,
  higher: Chance,
  age: Size,
) {
  require count <= plan.size, lower <= higher
  claim survival_under(plan, count, lower, age) <= survival_under(plan, count, higher, age)

  if count > 0 {
    higher_survival_stays_higher(plan, count - 1, lower, higher, age)
  }
}

proof fn any_effort_saves_some(plan: [Protection], count: Size, age: Size) {
  require count <= plan.size
  claim (survival_under(plan, count, 0, age) > 0) == (any i in 0..count {
    plan[i].effort > 0 and plan[i].youngest <= age <= plan[i].oldest
  })

  if count > 0 { any_effort_saves_some(plan, count - 1, age) }
}

proof fn more_effort_never_hurts(
  life: LifeTable,
  oldest_today: Size,
  plan: [Protection],
  index: Size,
  less: Percent,
  more: Percent,
) {
  require index < plan.size, less <= more <= plan[index].maximum
  claim if is_halted(life, oldest_today, with_effort(plan, index, less)) {
    is_halted(life, oldest_today, with_effort(plan, index, more))
  }

  better_odds_leave_turtles(
    life,
    with_effort(plan, index, more),
    life,
    with_effort(plan, index, less),
    oldest_today,
  )
  weaker = lasting(with_effort(plan, index, less))
  stronger = lasting(with_effort(plan, index, more))
  prove every age in 0..life.size {
    survival_under(weaker, plan.size, life[age].survival, age)
      <= survival_under(stronger, plan.size, life[age].survival, age)
  } by {
    stronger_plan_saves_more(weaker, stronger, plan.size, life[age].survival, age)
  }

  life_table.better_odds_never_hurt(protected(life, stronger), protected(life, weaker))
}

proof fn stronger_plan_saves_more(
  weaker: [Protection],
  stronger: [Protection],
  count: Size,
  survival: Chance,
  age: Int,
) {
  require count <= weaker.size, weaker.size == stronger.size
  require every i in 0..weaker.size {
    weaker[i].youngest == stronger[i].youngest
      and weaker[i].oldest == stronger[i].oldest
      and weaker[i].effort <= stronger[i].effort
  }

  claim survival_under(weaker, count, survival, age)
    <= survival_under(stronger, count, survival, age)

  if count > 0 {
    stronger_plan_saves_more(weaker, stronger, count - 1, survival, age)
  }
}
