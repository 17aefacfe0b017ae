// Whether a plan leaves any turtle who can ever lay. A growth rate can't say, since it's the same
// however late the plan starts. This goes by which ages have any females at all, and not by the
// forecast's counts, which a float can round down to none.
import ./life_table { LifeTable }
import ./protection { Protection, in_year, protected }

// There are females of this age after this many years, however few. Today there are some of every
// age up to `oldest_today`.
pub spec fn has_females(
  life: LifeTable,
  oldest_today: Size,
  plan: [Protection],
  year: Int,
  age: Int,
) -> Bool {
  require year >= 0, 0 <= age < life.size
  decreases 2 * year + (if age == 0 { 1 } else { 0 })

  if year == 0 { return age <= oldest_today }
  if age == 0 {
    return any mother in 1..life.size {
      life[mother].eggs > 0 and has_females(life, oldest_today, plan, year, mother)
    }
  }

  has_females(life, oldest_today, plan, year - 1, age - 1)
    and protected(life, in_year(plan, year))[age - 1].survival > 0
}

// However long you wait, some turtle is alive.
pub spec fn never_dies_out(life: LifeTable, oldest_today: Size, plan: [Protection]) -> Bool {
  every year: Size {
    any age in 0..life.size { has_females(life, oldest_today, plan, year, age) }
  }
}
