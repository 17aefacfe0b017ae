// The inductions behind the bounds. Each compares a rounded number with an exact fraction, by
// multiplying out its denominator.
part of rounding

proof fn scaled(less: Int, more: Int, times: Int) {
  require less <= more, times >= 0
  claim less * times <= more * times
}

spec fn is_rounded_from(rounded: LifeTable, life: LifeTable, plan: [Protection]) -> Bool {
  rounded.size == life.size and every age in 0..life.size {
    rounded[age].eggs == life[age].eggs
      and rounded[age].survival == survival_under(plan, plan.size, life[age].survival, age)
  }
}

// Rounding the saved turtles down can only lower survival, and by at most a ten-millionth of
// itself. That's because a protection that rounds off a billionth has also made it at least 1%.
proof fn survival_is_rounded_down(plan: [Protection], count: Size, survival: Chance, age: Size) {
  require count <= plan.size

  spec exact = whole(count) - exact_deaths(plan, count, survival, age)
  spec rounded = survival_under(plan, count, survival, age) * power(100, count)
  claim rounded <= exact and exact * 9_999_999 <= rounded * 10_000_000

  if count > 0 {
    survival_is_rounded_down(plan, count - 1, survival, age)
    last = plan[count - 1]
    one_protection(
      survival_under(plan, count - 1, survival, age),
      survival_under(plan, count, survival, age),
      if last.youngest <= age <= last.oldest { last.effort } else { 0 },
      exact_deaths(plan, count - 1, survival, age),
      power(100, count - 1),
    )
  }
}

proof fn one_protection(from: Chance, to: Chance, effort: Int, deaths: Int, scale: Int) {
  require 0 <= effort <= 100, scale > 0
  require 0 <= (certain - from) * effort - (to - from) * 100 < 100
  require from * scale <= certain * scale - deaths
  require (certain * scale - deaths) * 9_999_999 <= from * scale * 10_000_000

  spec exact = certain * scale * 100 - deaths * (100 - effort)
  claim to * scale * 100 <= exact and exact * 9_999_999 <= to * scale * 100 * 10_000_000

  if effort != 0 { scaled(from * scale, certain * scale - deaths, 100 - effort) }
}

// Of ten million turtles that should reach this age, how many surely aren't lost to a plan's
// rounding.
spec fn surely_kept(plan: [Protection], age: Int) -> Int {
  if plan.is_empty() { 10_000_000 } else { 10_000_000 - age }
}

// Apart from those, each year loses less than one turtle to rounding.
proof fn few_turtles_are_lost(life: LifeTable, plan: [Protection], rounded: LifeTable, age: Size) {
  require is_rounded_from(rounded, life, plan), age <= life.size
  claim cohort * exact_alive(life, plan, age) * surely_kept(plan, age)
    <= 10_000_000 * (alive_at(rounded, age) + age) * denominator(plan, age)

  if age > 0 {
    last = age - 1
    few_turtles_are_lost(life, plan, rounded, last)
    survival_is_rounded_down(plan, plan.size, life[last].survival, last)
    one_year_loses(
      alive_at(rounded, last),
      last,
      surely_kept(plan, last),
      if plan.is_empty() { 0 } else { 1 },
      rounded[last].survival,
      cohort * exact_alive(life, plan, last),
      denominator(plan, last),
      exact_survival(life, plan, last),
      power(100, plan.size),
    )
  }
}

proof fn one_year_loses(
  alive: Int,
  lost: Int,
  kept: Int,
  loss: Int,
  survival: Chance,
  exact: Int,
  over: Int,
  chance: Int,
  scale: Int,
) {
  require alive >= 0, lost >= 0, exact >= 0, over > 0, chance >= 0, scale > 0
  require 0 <= loss <= kept <= 10_000_000
  require exact * kept <= 10_000_000 * (alive + lost) * over
  require chance * (10_000_000 - loss) <= survival * scale * 10_000_000

  spec next = alive * survival / certain
  claim exact * chance * (kept - loss)
    <= 10_000_000 * (next + lost + 1) * (over * (certain * scale))

  scaled((kept - loss) * 10_000_000, kept * (10_000_000 - loss), exact * chance)
  scaled((alive + lost) * survival, (next + lost + 1) * certain, over * scale)
}

proof fn few_eggs_are_lost(
  life: LifeTable,
  plan: [Protection],
  rounded: LifeTable,
  most_eggs: Eggs,
  age: Size,
) {
  require is_rounded_from(rounded, life, plan), age <= life.size
  require every rates in life { rates.eggs <= most_eggs }

  spec kept = surely_kept(plan, life.size - 1)
  spec limit = 2 * laid_before(rounded, age) + most_eggs * age * (age - 1)
  claim 2 * cohort * exact_laid(life, plan, age) * kept
    <= 10_000_000 * limit * denominator(plan, age)

  if age > 0 {
    last = age - 1
    (alive, exact) = (alive_at(rounded, last), exact_alive(life, plan, last))
    (eggs, over) = (life[last].eggs, denominator(plan, last))
    few_eggs_are_lost(life, plan, rounded, most_eggs, last)
    few_turtles_are_lost(life, plan, rounded, last)
    scaled(kept, surely_kept(plan, last), cohort * exact)
    scaled(
      2 * laid_before(rounded, last) + most_eggs * last * (last - 1) + 2 * (alive + last) * eggs,
      limit,
      over,
    )
    scaled(
      2 * cohort * (exact_laid(life, plan, last) + exact * eggs) * kept,
      10_000_000 * limit * over,
      whole(plan.size),
    )
  }
}

proof fn no_turtles_are_gained(life: LifeTable, plan: [Protection], rounded: LifeTable, age: Size) {
  require is_rounded_from(rounded, life, plan), age <= life.size
  claim alive_at(rounded, age) * denominator(plan, age) <= cohort * exact_alive(life, plan, age)

  if age > 0 {
    last = age - 1
    no_turtles_are_gained(life, plan, rounded, last)
    survival_is_rounded_down(plan, plan.size, life[last].survival, last)
    no_year_gains(
      alive_at(rounded, last),
      rounded[last].survival,
      cohort * exact_alive(life, plan, last),
      denominator(plan, last),
      exact_survival(life, plan, last),
      power(100, plan.size),
    )
  }
}

proof fn no_year_gains(
  alive: Int,
  survival: Chance,
  exact: Int,
  over: Int,
  chance: Int,
  scale: Int,
) {
  require alive >= 0, over > 0, chance >= 0, scale > 0
  require alive * over <= exact, survival * scale <= chance

  spec next = alive * survival / certain
  claim next * (over * (certain * scale)) <= exact * chance

  scaled(next * certain, alive * survival, over * scale)
}

proof fn no_eggs_are_gained(life: LifeTable, plan: [Protection], rounded: LifeTable, age: Size) {
  require is_rounded_from(rounded, life, plan), age <= life.size
  claim laid_before(rounded, age) * denominator(plan, age) <= cohort * exact_laid(life, plan, age)

  if age > 0 {
    last = age - 1
    (alive, eggs, over) = (alive_at(rounded, last), life[last].eggs, denominator(plan, last))
    no_eggs_are_gained(life, plan, rounded, last)
    no_turtles_are_gained(life, plan, rounded, last)
    scaled(alive * over, cohort * exact_alive(life, plan, last), eggs)
  }
}
