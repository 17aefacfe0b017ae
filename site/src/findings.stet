// What the assessments of the protections come to, in words.
import ./assessment { Assessment }
import ./need { Need }
import ./protection { Protection }
import ./wording { yearly_change }
import ./years { Years }

pub fn title(protection: Protection) -> Text {
  if protection.name.is_blank() { "Protection {protection.id + 1}" } else { protection.name.trim() }
}

pub fn ages_covered(youngest: Int, oldest: Int) -> Text {
  match (youngest, oldest) {
    (0, 0) => "eggs and hatchlings"
    (0, _) => "eggs to age {oldest}"
    _ if youngest == oldest => "age {oldest}"
    else => "ages {youngest}–{oldest}"
  }
}

// It's none for a protection that starts in year 1 and lasts for good.
pub fn years_covered(years: Years) -> Text? {
  match (years.first, years.last) {
    (1, none) => none
    (first, none) => "from year {first}"
    (first, some(last)) if first == last => "year {first} only"
    (first, some(last)) => "years {first}–{last}"
  }
}

pub fn headline(need: Need) -> Text {
  claim (result == "Insufficient on its own") == (need is :insufficient)

  match need {
    :nothing => "No decline to halt"
    :at_least(least) => "Halts the decline at {least}%"
    :insufficient => "Insufficient on its own"
  }
}

pub fn explanation(found: Assessment) -> Text {
  (maximum, change) = (found.protection.maximum, yearly_change(found.factor_at_maximum))
  if found.protection.years.last is some(last) {
    return "It ends after year {last}, so long-run growth stays at {change} a year, even at its {maximum}% maximum."
  }

  if found.is_too_late {
    return "It starts too late. By year {found.protection.years.first}, no turtle is left who can ever lay."
  }

  match found.best {
    :nothing => "At its {maximum}% maximum, growth is {change} a year."
    :at_least(least) => "It has to prevent {least}% of the deaths at these ages."
    :insufficient => "Even at its {maximum}% maximum, growth is {change} a year."
  }
}

pub fn on_other_estimates(found: Assessment) -> Text {
  "Low estimates: {briefly(found.low)}. High estimates: {briefly(found.high)}."
}

fn briefly(need: Need) -> Text {
  match need {
    :nothing => "not needed"
    :at_least(least) => "needs {least}%"
    :insufficient => "insufficient"
  }
}

// The short answer, on the best estimates.
pub fn summary(assessments: [Assessment]) -> Text {
  if assessments.is_empty() { return "No protection has been proposed." }
  if assessments.any(found => found.best == :nothing) { return "There’s no decline to halt." }

  able = assessments.filter(found => found.best != :insufficient)
  match able {
    [] => "No protection can halt the decline on its own."
    [only] => "Only “{title(only.protection)}” can halt the decline on its own."
    _ if able.size == assessments.size => "Any one of the protections can halt the decline alone."
    else => "{able.size} of the {assessments.size} protections can each halt the decline alone."
  }
}
