// A plan is a list of protections. This works out what one does to a life table, year by year.
import ./life_table { Chance, LifeTable, Rates, is_no_worse, is_sustained }
import ./protection { Percent, Protection }
import ./years { latest_year }

part proofs/plan

// Where protections overlap, each prevents its share of the deaths that the earlier ones left.
pub spec fn survival_under(plan: [Protection], count: Int, survival: Chance, age: Int) -> Chance {
  require 0 <= count <= plan.size
  decreases count
  claim result >= survival

  if count == 0 { return survival }
  plan[count - 1].improved(survival_under(plan, count - 1, survival, age), age)
}

fn planned_survival(plan: [Protection], unprotected: Chance, age: Int) -> Chance {
  claim result == survival_under(plan, plan.size, unprotected, age)

  var survival = unprotected
  for protection in plan { survival = protection.improved(survival, age) }
  survival
}

// The life table while the whole of a plan is in force. It takes no notice of the years, so a plan
// goes through `in_year` or `lasting` first.
pub fn protected(life: LifeTable, plan: [Protection]) -> LifeTable {
  // A plan never lowers survival, and never changes the eggs.
  claim is_no_worse(result, life)
  claim every age in 0..life.size { result[age].eggs == life[age].eggs }
  claim every age in 0..life.size {
    result[age].survival == survival_under(plan, plan.size, life[age].survival, age)
  }

  List.filled_by(life.size, age => {
    Rates { ..life[age], survival: planned_survival(plan, life[age].survival, age) }
  })
}

// Some protection with any effort starts late or ends. The long run can then be far off, and
// nothing like the years before it.
pub fn has_years(plan: [Protection]) -> Bool {
  claim result == (any it in plan {
    it.effort > 0 and (it.years.first > 1 or it.years.last is not none)
  })

  plan.any(it => it.effort > 0 and not it.years.is_always())
}

// The plan as it stands in one year, when a protection that isn't in force prevents nothing.
pub fn in_year(plan: [Protection], year: Int) -> List<Protection> {
  claim result.size == plan.size and every i, it in plan {
    has_ended = it.years.last is some(last) and year > last
    result[i]
      == (if year < it.years.first or has_ended { Protection { ..it, effort: 0 } } else { it })
  }

  plan.map(it => if it.years.has(year) { it } else { Protection { ..it, effort: 0 } })
}

// The plan in the long run, once every protection has started and those with a last year have
// ended.
pub fn lasting(plan: [Protection]) -> List<Protection> {
  claim result.size == plan.size and every i, it in plan {
    result[i] == (if it.years.last is none { it } else { Protection { ..it, effort: 0 } })
  }

  in_year(plan, latest_year + 1)
}

// Says whether a turtle of this age has any chance of living through this year.
pub fn can_survive(life: LifeTable, plan: [Protection], year: Int, age: Size) -> Bool {
  require age < life.size
  claim result == (protected(life, in_year(plan, year))[age].survival > 0) by {
    any_effort_saves_some(in_year(plan, year), plan.size, age)
  }

  life[age].survival > 0
    or plan.any(it => it.effort > 0 and it.youngest <= age <= it.oldest and it.years.has(year))
}

// The life table of each of the next `count` years, starting with year 1.
pub fn yearly_lives(life: LifeTable, plan: [Protection], count: Size) -> List<LifeTable> {
  claim result.size == count
  claim every passed in 0..count { result[passed] == protected(life, in_year(plan, passed + 1)) }

  // A drag runs this every frame, so a table is only worked out when a protection starts or ends.
  var lives = List<LifeTable>()
  for passed in 0..count {
    if passed > 0 and plan.all(it => it.years.has(passed + 1) == it.years.has(passed)) {
      lives.push(lives[passed - 1])
    } else {
      lives.push(protected(life, in_year(plan, passed + 1)))
    }
  }

  lives
}

// The life table that today's eggs live by. They go through age 0 in year 1, age 1 in year 2, and
// so on.
pub fn for_todays_eggs(life: LifeTable, plan: [Protection]) -> LifeTable {
  claim result.size == life.size
  claim every age in 0..life.size { result[age] == protected(life, in_year(plan, age + 1))[age] }

  List.filled_by(life.size, age => {
    Rates {
      ..life[age],
      survival: planned_survival(in_year(plan, age + 1), life[age].survival, age),
    }
  })
}

pub fn with_effort(plan: [Protection], index: Size, effort: Percent) -> List<Protection> {
  require index < plan.size, effort <= plan[index].maximum
  claim result.size == plan.size and result[index] == Protection { ..plan[index], effort }
  claim every i in 0..plan.size { i == index or result[i] == plan[i] }

  List.filled_by(plan.size, i => if i == index {
    Protection { ..plan[i], effort }
  } else {
    plan[i]
  })
}
