import ./forecast { Future }
import ./trend { trend }

fn first_sentence(factor: F64, has_years: Bool) -> Text {
  future = Future { factor, trend: trend(factor, false, false), females: [], adults: [] }
  words = prospects(Forecast { low: future, best: future, high: future, has_years })
  "{words.cut('.').0}."
}

test first_sentence {
  0.9, false        => "The population halves in 7 years."
  3.0, false        => "The population doubles in under a year."
  0.99999999, false => "The population halves in over 1,000 years."
  0.9, true         => "Eventually the population halves every 7 years."
  1.9, true         => "Eventually the population doubles every year."
  3.0, true         => "Eventually the population doubles more than once a year."
  0.99999999, true  => "Eventually the population halves every 1,000 years or more."
  1.0, true         => "Each generation just replaces itself."
}
