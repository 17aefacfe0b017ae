// The years in which a protection is in force.
import json { Json }

pub const latest_year = 100

// Year 1 runs from today to a year from today.
pub type PlanYear = Int where 1 <= it <= latest_year

// With no last year, it lasts for good.
pub data Years { first: PlanYear = 1, last: PlanYear? = none } where first <= (last else first)

pub Years is Json

pub fn Years.has(self, year: Int) -> Bool { @first <= year and year <= (@last else year) }
