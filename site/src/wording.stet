// How the page writes a rate, a count, an age, a year and the height of a point.
import ./curve { Level }
import ./curves { CurveKind }

// A small change gets a second decimal, and keeps its sign even if it rounds to nothing.
pub fn yearly_change(factor: F64) -> Text {
  percent = (factor - 1.0).abs() * 100.0
  sign = if factor >= 1.0 { "+" } else { "−" }
  "{sign}{percent.to_fixed(if percent < 0.1 { 2 } else { 1 })}%"
}

expect yearly_change(0.9642) == "−3.6%" and yearly_change(1.25) == "+25.0%"
expect yearly_change(1.0003) == "+0.03%" and yearly_change(0.99999) == "−0.00%"

// From here up, a count is only said to be over this.
pub const trillion = 1e12

// A count of turtles, rounded so as not to look more exact than it is.
pub fn count(turtles: F64) -> Text {
  if turtles >= trillion { return "over a trillion" }
  if turtles >= 999.5e6 { return "{three_figures(turtles / 1e9)} billion" }
  if turtles >= 999.5e3 { return "{three_figures(turtles / 1e6)} million" }
  unit = if turtles < 1000.0 { 1.0 } else { (10.0).pow(turtles.log10().floor() - 2.0) }
  ((turtles / unit).round() * unit).round().to_int_clamped().with_commas()
}

fn three_figures(number: F64) -> Text {
  number.to_fixed(if number < 9.995 { 2 } else if number < 99.95 { 1 } else { 0 })
}

expect count(0.2) == "0" and count(646.4) == "646" and count(12_345.0) == "12,300"
expect count(999_600.0) == "1.00 million" and count(25.44e9) == "25.4 billion"
expect count(1e200) == "over a trillion"

// Survivors are counted from a billion eggs, so a smaller share than that comes here as zero.
pub fn one_in(share: F64) -> Text {
  if share == 0.0 { return "less than 1 in a billion" }
  if share >= 0.1 { "{(share * 100.0).to_fixed(1)}%" } else { "1 in {count(1.0 / share)}" }
}

expect [0.7, 0.001, 0.0].map(one_in) == ["70.0%", "1 in 1,000", "less than 1 in a billion"]

pub fn age_name(age: Int) -> Text {
  if age == 0 { "egg" } else { "age {age}" }
}

pub fn age_heading(age: Int) -> Text {
  if age == 0 { "Eggs" } else { "Age {age}" }
}

pub fn year_name(year: Int) -> Text {
  if year == 0 { "today" } else { "in {year.with_noun("year", "years")}" }
}

pub fn level_name(kind: CurveKind, level: Level) -> Text {
  match kind {
    :survival => "{level / 10}.{level % 10}%"
    :breeding => level.with_noun("egg", "eggs")
  }
}
