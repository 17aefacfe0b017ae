// The years in which a protection is in force.
import json { Json }
import unicode
import ./refusal { Refusal }

pub const latest_year = 100

// Year 1 runs from today to a year from today.
pub type PlanYear = Int where 1 <= it <= latest_year

// With no last year, it lasts for good.
pub data Years { first: PlanYear = 1, last: PlanYear? = none } where first <= (last else first)

pub Years is Json

pub fn Years.has(self, year: Int) -> Bool { @first <= year and year <= (@last else year) }

pub fn Years.is_always(self) -> Bool { @first == 1 and @last is none }

// Reads the form's two fields, or fails with a Refusal that says what the first bad one accepts.
pub fn read_years(typed_first: Str, typed_last: Str) -> Years {
  first = (if is_blank(typed_first) { some(1) } else { read_year(typed_first) }) else fail Refusal {
    reason: "First year: Enter a whole number from 1 to {latest_year}, or leave it blank for year 1.",
  }

  if is_blank(typed_last) { return Years { first } }
  if read_year(typed_last) is some(last) and last >= first { return Years { first, last } }
  fail Refusal {
    reason: "Last year: Enter a whole number from {first} to {latest_year}, or leave it blank to last for good.",
  }
}

fn is_blank(typed: Str) -> Bool { unicode.trim(typed).is_empty() }
fn read_year(typed: Str) -> PlanYear? { PlanYear.of(try unicode.trim(typed).parse_digits(10)) }
