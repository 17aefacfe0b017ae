// What's true of every plan, with the inductions over its protections.
part of plan

// The page skips a plan whose efforts are all 0.
pub proof fn an_idle_plan_changes_nothing(life: LifeTable, plan: [Protection]) {
  require every protection in plan { protection.effort == 0 }
  claim protected(life, plan) == life

  prove every age in 0..life.size {
    survival_under(plan, plan.size, life[age].survival, age) == life[age].survival
  }
}

// In a year, survival is what it would be if the plan had only the protections in force that year.
pub proof fn only_those_in_force_count(life: LifeTable, plan: [Protection], year: Int) {
  claim protected(life, in_year(plan, year))
    == protected(life, plan.filter(it => it.years.has(year)))

  in_force = plan.filter(it => it.years.has(year))
  prove every age in 0..life.size {
    survival_under(in_year(plan, year), plan.size, life[age].survival, age)
      == survival_under(in_force, in_force.size, life[age].survival, age)
  } by {
    the_rest_save_none(plan, year, plan.size, life[age].survival, age)
  }
}

proof fn the_rest_save_none(
  plan: [Protection],
  year: Int,
  count: Size,
  survival: Chance,
  age: Int,
) {
  require count <= plan.size

  spec in_force = plan.filter(it => it.years.has(year))
  claim survival_under(in_year(plan, year), count, survival, age)
    == survival_under(in_force, plan[..count].count(it => it.years.has(year)), survival, age)

  if count > 0 {
    the_rest_save_none(plan, year, count - 1, survival, age)
    earlier = plan[..count - 1].count(it => it.years.has(year))
    if plan[count - 1].years.has(year) {
      // It comes next among those in force.
      proof filter_join(plan[..count - 1], plan[count - 1..], it => it.years.has(year))
      prove in_force[earlier] == plan[count - 1]
    } else {
      prove plan[..count].count(it => it.years.has(year)) == earlier
      prove in_year(plan, year)[count - 1].effort == 0
    }
  }
}

// If every protection starts in year 1 and lasts for good, all of them count, everywhere.
pub proof fn a_plan_for_good_is_always_in_force(life: LifeTable, plan: [Protection], year: Size) {
  require every it in plan { it.years.first == 1 and it.years.last is none }
  claim in_year(plan, year + 1) == plan and lasting(plan) == plan
  claim for_todays_eggs(life, plan) == protected(life, plan)
}

// No plan makes a worse life table come out ahead of a better one.
pub proof fn a_plan_keeps_the_order(better: LifeTable, worse: LifeTable, plan: [Protection]) {
  require is_no_worse(better, worse)
  claim if is_sustained(protected(worse, plan)) { is_sustained(protected(better, plan)) }

  prove every age in 0..worse.size {
    survival_under(plan, plan.size, worse[age].survival, age)
      <= survival_under(plan, plan.size, better[age].survival, age)
  } by {
    higher_survival_stays_higher(plan, plan.size, worse[age].survival, better[age].survival, age)
  }

  life_table.better_odds_never_hurt(protected(better, plan), protected(worse, plan))
}

proof fn higher_survival_stays_higher(
  plan: [Protection],
  count: Size,
  lower: Chance,
  higher: Chance,
  age: Size,
) {
  require count <= plan.size, lower <= higher
  claim survival_under(plan, count, lower, age) <= survival_under(plan, count, higher, age)

  if count > 0 {
    higher_survival_stays_higher(plan, count - 1, lower, higher, age)
  }
}

proof fn any_effort_saves_some(plan: [Protection], count: Size, age: Size) {
  require count <= plan.size
  claim (survival_under(plan, count, 0, age) > 0) == (any i in 0..count {
    plan[i].effort > 0 and plan[i].youngest <= age <= plan[i].oldest
  })

  if count > 0 { any_effort_saves_some(plan, count - 1, age) }
}
