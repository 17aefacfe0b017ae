import test_tabs { BrowserTab, css, open_tab }
import ./forecast { Forecast }
import ./helpers {
  enter, grounds, nests, nets, open_study, propose, set_years, slide, text_of, verdict_of,
}
import ./protection { Percent, Protection }
import ./species { Species }
import ./study { Study }
import ./years { PlanYear, Years }

with test_tabs

test "with a plan, the pace and the sentence about the other estimates are the plan's" {
  (effort, low, high, time, doubt) = each(
    (9, "−6.2%", "−0.02%", "halves in 22 years", "It declines even on the high estimates."),
    (10, "−6.1%", "+0.04%", "halves in 23 years", "On the high estimates it wouldn’t decline."),
    (88, "−0.07%", "+4.6%", "doubles in 30 years", "On the low estimates it would still decline."),
    (89, "+0.01%", "+4.7%", "doubles in 29 years", "It holds even on the low estimates."),
  )
  tab = open_tab("/")
  slide(tab, nets, effort)
  expect tab.texts(css("#range dd")) == [low, high]
  expect text_of(tab, "#pace") == "The population {time}. {doubt}"
}

test "the sentence turns from the high estimates to the low just as the decline is halted" {
  tab = open_tab("/")
  slide(tab, nets, 56)
  expect text_of(tab, "#pace")
    == "The population halves in over 1,000 years. On the high estimates it wouldn’t decline."
  slide(tab, nets, 57)
  expect text_of(tab, "#pace")
    == "Each generation just replaces itself. On the low estimates it would still decline."
}

test "the smallest effort counts as a plan" {
  tab = open_tab("/")
  expect text_of(tab, ".premise") == "With no protection, in the long run"
  slide(tab, nets, 1)
  expect text_of(tab, ".premise") == "With your plan, in the long run"
  expect text_of(tab, "#rate") == "−3.5%"
}

test "a near tie that counts as a decline is called one by the verdict and the card alike" {
  // With nothing rounded, this leaves 1.000016 female eggs for each one.
  tab = open_tab("/")
  enter(tab, "Best % surviving", "50.2")
  slide(tab, grounds, 25)
  expect text_of(tab, "#trend") == "Declining" and text_of(tab, "#rate") == "−0.00%"
  expect text_of(tab, "#protection-2 .finding") == "Halts the decline at 26%"
}

test "a protection that falls just short at its maximum is insufficient" {
  // With nothing rounded, preventing 3% of the deaths leaves 0.99999 female eggs for each one.
  tab = open_tab("/")
  for (point, percent) in [("egg", "72.9"), ("age 1", "2.3"), ("age 8", "0.4")] {
    tab.focus("Survival, {point}, best estimate")
    enter(tab, "Best % surviving", percent)
  }

  enter(tab, "Survival point’s age", "9")
  for (from, to) in [("21", "2"), ("27", "3")] {
    tab.focus("Offspring, age {from}, best estimate")
    enter(tab, "Offspring point’s age", to)
  }

  enter(tab, "Best number of eggs", "1000")
  propose(tab, "Boats", fields: [("Maximum", "3")])
  slide(tab, "Boats", 3)
  expect text_of(tab, "#protection-3 .finding") == "Insufficient on its own"
  expect text_of(tab, "#trend") == "Declining" and text_of(tab, "#rate") == "−0.00%"
}

test "a plan that starts after the last turtle has died isn't called a recovery" {
  tab = open_tab("/")
  enter(tab, "Best % surviving", "0")
  slide(tab, nests, 90)
  slide(tab, nets, 90)

  // Today's yearlings lay their last eggs in 53 years, and those hatch in year 54.
  set_years(tab, nests, "54", "")
  expect text_of(tab, "#trend") == "Recovering"
  set_years(tab, nests, "55", "")
  expect text_of(tab, "#trend") == "Dying out"
  expect text_of(tab, "#pace") == "Your plan starts too late. No turtle is left who can ever lay."
}

fn open_greens_with_no_egg_surviving() -> BrowserTab {
  tab = open_tab("/")
  tab.click("Green")
  enter(tab, "Best % surviving", "0")
  slide(tab, nests, 60)
  tab
}

test "a protection that starts too late is insufficient, and nothing says that it's enough" {
  tab = open_greens_with_no_egg_surviving()
  set_years(tab, nests, "71", "")
  expect verdict_of(tab) == ["Dying out", "+2.4%"]
  expect text_of(tab, "#protection-0 .finding") == "Insufficient on its own"
  expect text_of(tab, "#protection-0 .explanation")
    == "It starts too late. By year 71, no turtle is left who can ever lay."
  expect text_of(tab, "#protection-0 .estimates")
    == "Low estimates: insufficient. High estimates: not needed."
  expect text_of(tab, "#summary") == "No protection can halt the decline on its own."
  expect tab.count(css(".shortcuts button, .track .mark, .crossing")) == 0
  expect text_of(tab, "#comparison figcaption").contains("too late")

  // The nets couldn't help in any year, so their card doesn't blame their start.
  set_years(tab, nets, "71", "")
  expect text_of(tab, "#protection-1 .explanation")
    == "Even at its 40% maximum, growth is −100.0% a year."

  set_years(tab, nests, "70", "")
  expect verdict_of(tab) == ["Recovering", "+2.4%"]
  expect text_of(tab, "#pace")
    == "Eventually the population doubles every 30 years. But first the adults fall below one, in 70 years."
  expect text_of(tab, "#protection-0 .finding") == "Halts the decline at 23%"
  expect tab.texts(css(".crossing, .shortcuts button")) == ["23%", "Just enough: 23%"]
  expect not text_of(tab, "#comparison figcaption").contains("too late")
}

test "a protection that ends is just enough if it keeps turtles alive until a late one starts" {
  tab = open_greens_with_no_egg_surviving()
  set_years(tab, nests, "71", "")
  propose(tab, "Bridge", fields: [
    ("Maximum", "20"), ("Youngest age", "0"), ("Oldest age", "0"), ("First year", "1"),
    ("Last year", "10"),
  ])
  expect text_of(tab, "#trend") == "Dying out"
  expect tab.texts(css(".shortcuts button")) == ["Just enough: 1%"]
  expect text_of(tab, "#protection-3 .help") == "with the rest of your plan"

  tab.click("Just enough: 1% for Bridge")
  expect text_of(tab, "#trend") == "Recovering"
  expect text_of(tab, "#pace")
    == "Eventually the population doubles every 30 years. But first the adults fall below one, in 79 years."
  expect text_of(tab, "#protection-0 .shortcuts button") == "Just enough: 23%"
  expect tab.texts(css(".finding")) == List.filled(4, Text("Insufficient on its own"))
}

test "a late start isn't blamed if no hatchling would live to lay under the plan anyway" {
  tab = open_tab("/")
  enter(tab, "Best % surviving", "0")
  slide(tab, nets, 90)
  set_years(tab, nets, "60", "")
  expect verdict_of(tab) == ["Dying out", "−100.0%"]
  expect text_of(tab, "#pace")
    == "No hatchling lives to lay an egg. On the high estimates it wouldn’t decline."
  expect text_of(tab, "#protection-0 .shortcuts button") == "Just enough: 19%"
}

test "a plan that's too late is dying out, whatever its rate" {
  tab = open_greens_with_no_egg_surviving()
  slide(tab, nests, 20)
  set_years(tab, nests, "71", "")
  expect verdict_of(tab) == ["Dying out", "−0.3%"]
  expect text_of(tab, "#pace").starts_with("Your plan starts too late.")
}

test "a plan that's too late on the low estimates alone would still decline there" {
  tab = open_tab("/")
  enter(tab, "Low % surviving", "0")
  slide(tab, nests, 90)
  slide(tab, nets, 90)
  set_years(tab, nests, "60", "")
  expect verdict_of(tab) == ["Recovering", "+4.6%"] and tab.texts(css("#range dd"))[0] == "+2.3%"
  expect text_of(tab, "#pace")
    == "Eventually the population doubles every 15 years. On the low estimates it would still decline."
}

test "females who are all past laying are no recovery" {
  tab = open_greens_with_no_egg_surviving()
  for age in [52, 70] {
    tab.focus("Offspring, age {age}, best estimate")
    enter(tab, "Best number of eggs", "0")
  }

  set_years(tab, nests, "", "40")
  propose(tab, "Patrol", fields: [
    ("Maximum", "60"), ("Youngest age", "0"), ("Oldest age", "0"), ("First year", "95"),
  ])
  slide(tab, "Patrol", 60)
  tab.type("Years from today", "100")
  expect text_of(tab, "#readout .protected strong") == "578"
  expect verdict_of(tab) == ["Dying out", "+1.2%"]
  expect text_of(tab, "#pace").starts_with("Your plan starts too late.")
  expect text_of(tab, "#protection-3 .finding") == "Insufficient on its own"
}

test "the high estimates hold out no hope for a protection that's too late on them too" {
  tab = open_greens_with_no_egg_surviving()
  enter(tab, "High % surviving", "0")
  set_years(tab, nests, "70", "")
  expect text_of(tab, "#protection-0 .estimates").contains("High estimates: needs ")
  set_years(tab, nests, "71", "")
  expect text_of(tab, "#protection-0 .estimates").ends_with("High estimates: insufficient.")
}

test "the pace is only the eventual one if a protection starts late or ends" {
  (first, last, heading, words) = each(
    (
      "",
      "100",
      "Declining",
      "Eventually the population halves every 19 years. It declines even on the high estimates.",
    ),
    (
      "40",
      "",
      "Recovering",
      "Eventually the population doubles every 29 years. It holds even on the low estimates.",
    ),
    (
      "",
      "",
      "Recovering",
      "The population doubles in 29 years. It holds even on the low estimates.",
    ),
  )
  tab = open_tab("/")
  slide(tab, nets, 90)
  set_years(tab, nets, first, last)

  // The years of a protection with no effort don't count.
  set_years(tab, nests, "5", "10")
  expect text_of(tab, "#trend") == heading and text_of(tab, "#pace") == words
}

fn open_leatherbacks_protected_from(first: Str) -> BrowserTab {
  tab = open_tab("/")
  tab.click("Leatherback")
  for protection in Species.leatherback.protections() {
    slide(tab, protection.name, protection.maximum)
    set_years(tab, protection.name, first, "")
  }

  tab
}

test "a recovery says if the adults first fall below one" {
  (first, warning) = each(
    ("100", "But first the adults fall below one, in 71 years."),
    ("60", "On the low estimates the adults first fall below one, in 50 years."),
    ("40", "It holds even on the low estimates."),
  )
  tab = open_leatherbacks_protected_from(first)
  expect verdict_of(tab) == ["Recovering", "+3.1%"]
  expect text_of(tab, "#pace") == "Eventually the population doubles every 23 years. {warning}"
}

test "a population that holds steady says so too, if the adults first fall below one" {
  tab = open_tab("/")
  enter(tab, "Adult females today", "10")
  slide(tab, nets, 57)
  set_years(tab, nets, "80", "")
  expect verdict_of(tab) == ["Holding steady", "+0.05%"]
  expect text_of(tab, "#pace")
    == "Each generation just replaces itself. But first the adults fall below one, in 64 years."
}

test "there's no warning of under one adult until a protection with some effort has years" {
  tab = open_tab("/")
  enter(tab, "Adult females today", "1")
  slide(tab, grounds, 35)
  expect text_of(tab, "#pace")
    == "The population doubles in 77 years. On the low estimates it would still decline."
  slide(tab, nests, 1)
  set_years(tab, nests, "", "100")
  expect text_of(tab, "#pace")
    == "Eventually the population doubles every 77 years. But first the adults fall below one, in 1 year."
}

// `spared` is the percentage of its maximum that a protection leaves undone, so most plans are
// strong.
data Schedule { spared: Percent, first: PlanYear, ends: Bool }
type FewAdults = Int where 1 <= it <= 500

test "whatever the years, the verdict's words agree with the adults' chart" (
  species: Species,
  adults_today: FewAdults,
  schedules: [Schedule; 3],
) {
  set_time_limit(120s)
  var study = Study(species).with_adults(adults_today)
  for index, schedule in schedules {
    study = study.with_protection(Protection {
      ..study.plan[index],
      effort: study.plan[index].maximum * (100 - schedule.spared) / 100,
      years: Years { first: schedule.first, last: if schedule.ends { 100 } else { none } },
    })
  }

  tab = open_tab("/")
  open_study(tab, study)
  (heading, words) = (text_of(tab, "#trend"), text_of(tab, "#pace"))
  has_years =
    study.plan.any(it => it.effort > 0 and (it.years.first > 1 or it.years.last is not none))
  expect words.starts_with("Eventually ") == (has_years and heading != "Holding steady")

  outlook = Forecast(study, study.plan)
  [best, low] = [outlook.best, outlook.low].map(future => {
    future.adults[1..]
      .find_where(adults => adults < 1.0)
      .map(it => (it + 1).with_noun("year", "years"))
  }) else panic("there are two")

  if has_years and heading != "Declining" and best is some(time) {
    expect words.ends_with(". But first the adults fall below one, in {time}.")
  } else if has_years and outlook.low.factor >= 1.0 and low is some(time) {
    expect words.ends_with(". On the low estimates the adults first fall below one, in {time}.")
  } else {
    expect words.ends_with(". {prospects.confidence(outlook)}")
  }
}

test "the longest sentences don't move what's below them as an effort is slid" {
  set_time_limit(120s)
  tab = open_leatherbacks_protected_from("60")

  // On a narrower screen than the page fits, the rate itself wraps beside "Recovering".
  for width in [360, 390, 480, 700, 1000, 1280, 1440] {
    tab.resize(width, 900)
    slide(tab, nets, 0)
    short = tab.bounding_box(css(".verdict")).height
    slide(tab, nets, 60)
    expect text_of(tab, "#pace").contains("On the low estimates the adults first")
    expect tab.bounding_box(css(".verdict")).height == short
  }
}
