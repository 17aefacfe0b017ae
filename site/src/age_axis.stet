// The axis that every chart by age shares. The egg has a place apart, since its odds are so unlike
// a hatchling's that a handle for each needs room.
import ./plot { Tick }

const egg_at = 3.5
const age_one_at = 11.0
const oldest_at = 98.5

// How much of the plot's width one year takes, in percent.
pub fn year_width(oldest: Int) -> F64 { (oldest_at - age_one_at) / F64(oldest - 1) }

// In a short life, a bar that was a year wide would cover the egg's, and run off the plot.
pub fn bar_width(oldest: Int) -> F64 { min(year_width(oldest), 5.0) }

pub fn across(age: Int, oldest: Int) -> F64 {
  if age == 0 { egg_at } else { age_one_at + F64(age - 1) * year_width(oldest) }
}

expect across(0, 36) == 3.5 and across(1, 36) == 11.0 and across(36, 36) == 98.5

pub fn ticks(oldest: Int) -> List<Tick> {
  step = if oldest < 10 { 1 } else if oldest < 30 { 5 } else { 10 }
  ages = [0, 1] + List.filled_by(oldest / step, i => (i + 1) * step).filter(age => age > 1)
  ages.map(age => Tick { label: if age == 0 { "Egg" } else { "{age}" }, at: across(age, oldest) })
}

expect ticks(36).map(tick => tick.label) == ["Egg", "1", "10", "20", "30"]
expect ticks(12).map(tick => tick.label) == ["Egg", "1", "5", "10"]
expect ticks(5).map(tick => tick.label) == ["Egg", "1", "2", "3", "4", "5"]
