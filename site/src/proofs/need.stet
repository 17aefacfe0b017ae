// Why a need can be found by halving: more effort never does worse.
part of need

proof fn more_effort_never_hurts(
  lineage: Lineage,
  plan: [Protection],
  index: Size,
  less: Percent,
  more: Percent,
) {
  require index < plan.size, less <= more <= plan[index].maximum
  claim if is_halted(lineage, with_effort(plan, index, less)) {
    is_halted(lineage, with_effort(plan, index, more))
  }

  better_odds_leave_turtles(
    lineage,
    with_effort(plan, index, more),
    lineage,
    with_effort(plan, index, less),
  )
  life = lineage.life
  weaker = lasting(with_effort(plan, index, less))
  stronger = lasting(with_effort(plan, index, more))
  prove every age in 0..life.size {
    survival_under(weaker, plan.size, life[age].survival, age)
      <= survival_under(stronger, plan.size, life[age].survival, age)
  } by {
    stronger_plan_saves_more(weaker, stronger, plan.size, life[age].survival, age)
  }

  life_table.better_odds_never_hurt(protected(life, stronger), protected(life, weaker))
}

proof fn stronger_plan_saves_more(
  weaker: [Protection],
  stronger: [Protection],
  count: Size,
  survival: Chance,
  age: Int,
) {
  require count <= weaker.size, weaker.size == stronger.size
  require every i in 0..weaker.size {
    weaker[i].youngest == stronger[i].youngest
      and weaker[i].oldest == stronger[i].oldest
      and weaker[i].effort <= stronger[i].effort
  }

  claim survival_under(weaker, count, survival, age)
    <= survival_under(stronger, count, survival, age)

  if count > 0 {
    stronger_plan_saves_more(weaker, stronger, count - 1, survival, age)
  }
}
