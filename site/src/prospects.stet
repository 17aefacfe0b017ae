// The sentences under the verdict: how fast the population changes, and how sure that is.
import ./forecast { Forecast }
import ./growth { years_to_halve_or_double }
import ./wording { year_name }

pub fn prospects(outlook: Forecast) -> Text {
  course: Text = match outlook.best.trend {
    :doomed(:too_late) => return "Your plan starts too late. No turtle is left who can ever lay."
    :doomed(:vanished) => return "No turtle is left to grow at this rate."
    :doomed(:none_lays) => "No hatchling lives to lay an egg."
    :declining => pace("halves", outlook)
    :steady => "Each generation just replaces itself."
    :recovering => pace("doubles", outlook)
  }

  "{course} {collapse(outlook) else confidence(outlook)}"
}

fn pace(change: Str, outlook: Forecast) -> Text {
  years = years_to_halve_or_double(outlook.best.factor)
  if outlook.has_years {
    "Eventually the population {change} {frequency(years)}."
  } else {
    "The population {change} {interval(years)}."
  }
}

fn interval(years: F64) -> Text {
  if years > 1000.0 { return "in over 1,000 years" }
  if years < 1.0 { return "in under a year" }
  "in {years.round().to_int_clamped().with_noun("year", "years")}"
}

fn frequency(years: F64) -> Text {
  if years > 1000.0 { return "every 1,000 years or more" }
  if years < 1.0 { return "more than once a year" }
  if years < 1.5 {
    "every year"
  } else {
    "every {years.round().to_int_clamped().with_commas()} years"
  }
}

// Warns of a plan whose years only halt the decline once the adults have all but gone.
fn collapse(outlook: Forecast) -> Text? {
  if not (outlook.has_years and outlook.best.trend.halts_decline()) { return none }
  if outlook.best.first_year_under_one() is some(year) {
    return "But first the adults fall below one, {year_name(year)}."
  }

  if not outlook.low.trend.halts_decline() { return none }
  year = try outlook.low.first_year_under_one()
  "On the low estimates the adults first fall below one, {year_name(year)}."
}

// How far the verdict depends on which estimate is right.
pub fn confidence(outlook: Forecast) -> Str {
  if not outlook.high.trend.halts_decline() { return "It declines even on the high estimates." }
  if not outlook.best.trend.halts_decline() { return "On the high estimates it wouldn’t decline." }
  if not outlook.low.trend.halts_decline() { return "On the low estimates it would still decline." }
  "It holds even on the low estimates."
}
