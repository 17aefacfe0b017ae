// The inductions behind the bounds. Each compares a rounded number with an exact fraction, by
// multiplying out its denominator.
part of rounding

proof fn scaled(less: Int, more: Int, times: Int) {
  require less <= more, times >= 0
  claim less * times <= more * times
}

spec fn is_rounded_from(rounded: LifeTable, life: LifeTable, plan: [Protection]) -> Bool {
  rounded.size == life.size and every age in 0..life.size {
    rounded[age].eggs == life[age].eggs
      and rounded[age].survival == survival_under(plan, plan.size, life[age].survival, age)
  }
}

// Rounding the deaths down can only raise survival, and by at most a ten-thousandth of itself.
// That's because a protection that rounds off a millionth has also made it at least 1%.
proof fn survival_is_rounded_up(plan: [Protection], count: Size, survival: Chance, age: Size) {
  require count <= plan.size

  spec exact = whole(count) - exact_deaths(plan, count, survival, age)
  spec rounded = survival_under(plan, count, survival, age) * power(100, count)
  claim exact <= rounded and rounded * 9999 <= exact * 10_000

  if count > 0 {
    survival_is_rounded_up(plan, count - 1, survival, age)
    last = plan[count - 1]
    one_protection(
      survival_under(plan, count - 1, survival, age),
      survival_under(plan, count, survival, age),
      if last.youngest <= age <= last.oldest { last.effort } else { 0 },
      exact_deaths(plan, count - 1, survival, age),
      power(100, count - 1),
    )
  }
}

proof fn one_protection(from: Chance, to: Chance, effort: Int, deaths: Int, scale: Int) {
  require 0 <= effort <= 100, scale > 0
  require 0 <= (to - from) * 100 - (certain - from) * effort < 100
  require certain * scale - deaths <= from * scale
  require from * scale * 9999 <= (certain * scale - deaths) * 10_000

  spec exact = certain * scale * 100 - deaths * (100 - effort)
  claim exact <= to * scale * 100 and to * scale * 100 * 9999 <= exact * 10_000

  if effort != 0 { scaled(certain * scale - deaths, from * scale, 100 - effort) }
}

// Each year loses less than one turtle to rounding.
proof fn few_turtles_are_lost(life: LifeTable, plan: [Protection], rounded: LifeTable, age: Size) {
  require is_rounded_from(rounded, life, plan), age <= life.size
  claim cohort * exact_alive(life, plan, age)
    <= (alive_at(rounded, age) + age) * denominator(plan, age)

  if age > 0 {
    last = age - 1
    few_turtles_are_lost(life, plan, rounded, last)
    survival_is_rounded_up(plan, plan.size, life[last].survival, last)
    one_year_loses(
      alive_at(rounded, last),
      last,
      rounded[last].survival,
      cohort * exact_alive(life, plan, last),
      denominator(plan, last),
      exact_survival(life, plan, last),
      power(100, plan.size),
    )
  }
}

proof fn one_year_loses(
  alive: Int,
  lost: Int,
  survival: Chance,
  exact: Int,
  over: Int,
  chance: Int,
  scale: Int,
) {
  require alive >= 0, lost >= 0, over > 0, chance >= 0, scale > 0
  require exact <= (alive + lost) * over, chance <= survival * scale

  spec next = alive * survival / certain
  claim exact * chance <= (next + lost + 1) * (over * (certain * scale))

  scaled((alive + lost) * survival, (next + lost + 1) * certain, over * scale)
}

proof fn few_eggs_are_lost(
  life: LifeTable,
  plan: [Protection],
  rounded: LifeTable,
  most_eggs: Eggs,
  age: Size,
) {
  require is_rounded_from(rounded, life, plan), age <= life.size
  require every rates in life { rates.eggs <= most_eggs }
  claim 2 * cohort * exact_laid(life, plan, age)
    <= (2 * laid_before(rounded, age) + most_eggs * age * (age - 1)) * denominator(plan, age)

  if age > 0 {
    last = age - 1
    (eggs, over) = (life[last].eggs, denominator(plan, last))
    few_eggs_are_lost(life, plan, rounded, most_eggs, last)
    few_turtles_are_lost(life, plan, rounded, last)
    limit = 2 * laid_before(rounded, age) + most_eggs * age * last
    scaled(
      2 * laid_before(rounded, last)
        + most_eggs * last * (last - 1)
        + 2 * (alive_at(rounded, last) + last) * eggs,
      limit,
      over,
    )
    scaled(
      2 * cohort * (exact_laid(life, plan, last) + exact_alive(life, plan, last) * eggs),
      limit * over,
      whole(plan.size),
    )
  }
}

// Of 10,000 turtles that are counted at this age, how many surely aren't owed to rounding.
spec fn surely_kept(plan: [Protection], age: Int) -> Int {
  if plan.is_empty() { 10_000 } else { 10_000 - age }
}

proof fn few_turtles_are_gained(
  life: LifeTable,
  plan: [Protection],
  rounded: LifeTable,
  age: Size,
) {
  require is_rounded_from(rounded, life, plan), age <= life.size
  claim alive_at(rounded, age) * surely_kept(plan, age) * denominator(plan, age)
    <= 10_000 * cohort * exact_alive(life, plan, age)

  if age > 0 {
    last = age - 1
    few_turtles_are_gained(life, plan, rounded, last)
    survival_is_rounded_up(plan, plan.size, life[last].survival, last)
    one_year_gains(
      alive_at(rounded, last),
      surely_kept(plan, last),
      if plan.is_empty() { 0 } else { 1 },
      rounded[last].survival,
      cohort * exact_alive(life, plan, last),
      denominator(plan, last),
      exact_survival(life, plan, last),
      power(100, plan.size),
    )
  }
}

proof fn one_year_gains(
  alive: Int,
  kept: Int,
  gain: Int,
  survival: Chance,
  exact: Int,
  over: Int,
  chance: Int,
  scale: Int,
) {
  require alive >= 0, 0 <= gain <= kept <= 10_000, over > 0, chance >= 0, scale > 0
  require alive * kept * over <= 10_000 * exact,
    survival * scale * (10_000 - gain) <= chance * 10_000

  spec next = alive * survival / certain
  claim next * (kept - gain) * (over * (certain * scale)) <= 10_000 * exact * chance

  scaled(next * certain, alive * survival, (kept - gain) * over * scale)
  scaled(survival * scale * (10_000 - gain), chance * 10_000, alive * kept * over)
}

proof fn few_eggs_are_gained(life: LifeTable, plan: [Protection], rounded: LifeTable, age: Size) {
  require is_rounded_from(rounded, life, plan), age <= life.size

  spec kept = surely_kept(plan, life.size - 1)
  claim laid_before(rounded, age) * kept * denominator(plan, age)
    <= 10_000 * cohort * exact_laid(life, plan, age)

  if age > 0 {
    last = age - 1
    (alive, eggs, over) = (alive_at(rounded, last), life[last].eggs, denominator(plan, last))
    few_eggs_are_gained(life, plan, rounded, last)
    few_turtles_are_gained(life, plan, rounded, last)
    scaled(kept, surely_kept(plan, last), alive * over)
    scaled(alive * kept * over, 10_000 * cohort * exact_alive(life, plan, last), eggs)
    scaled(
      laid_before(rounded, age) * kept * over,
      10_000 * cohort * (exact_laid(life, plan, last) + exact_alive(life, plan, last) * eggs),
      whole(plan.size),
    )
  }
}
