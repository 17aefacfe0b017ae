import test_tabs { BrowserTab, css, open_tab }
import ./helpers { egg, enter, heights, level_of, press_until }
import ./wording { age_name }

with test_tabs

fn survival_fields(tab: BrowserTab) -> List<Text> {
  labels = ["Survival point’s age", "Low % surviving", "Best % surviving", "High % surviving"]
  labels.map(label => tab.value(label))
}

test "the fields show the point whose handle has the focus" {
  tab = open_tab("/")
  expect survival_fields(tab) == ["0", "40.0", "45.0", "50.0"]
  tab.focus("Survival, age 8, high estimate")
  expect survival_fields(tab) == ["8", "73.5", "75.0", "76.5"]
}

test "typing an estimate leaves the others alone, unless it passes them" {
  tab = open_tab("/")
  enter(tab, "Best % surviving", "47.5")
  expect survival_fields(tab) == ["0", "40.0", "47.5", "50.0"]
  enter(tab, "Low % surviving", "60")
  expect survival_fields(tab) == ["0", "60", "60.0", "60.0"]
}

test "what isn't a percentage changes nothing" {
  tab = open_tab("/")
  enter(tab, "Best % surviving", each("100.1", "-1", "lots", ""))
  expect level_of(tab, egg) == "45.0%"
}

test "a typed age stops short of the next point" {
  tab = open_tab("/")
  enter(tab, "Offspring point’s age", "999")
  expect tab.value("Offspring point’s age") == "39"
}

test "the offspring chart grows to hold a typed number" {
  tab = open_tab("/")
  enter(tab, "High number of eggs", "1000")
  expect tab.texts(css("#breeding .up-label")).last() == "1k"
  expect heights(tab, "#breeding .line") == ["0.0", "0.0", "14.0", "17.0", "16.0"]
}

test "a new point lies on the curve, and can be removed again" {
  tab = open_tab("/")
  tab.focus("Survival, age 8, best estimate")
  tab.click("Add a point to Survival")
  expect survival_fields(tab) == ["12", "75.5", "77.0", "78.5"]
  tab.click("Remove this point from Survival")
  expect tab.count(css("#survival .point")) == 7 and tab.value("Survival point’s age") == "16"
}

test "a new point takes the curve's nearest levels, and removing it gives the first curve back" {
  tab = open_tab("/")
  before = heights(tab, "#survival .line")
  tab.focus("Survival, age 1, best estimate")
  tab.click("Add a point to Survival")

  // The low estimate is 69.79% there.
  expect survival_fields(tab) == ["4", "69.8", "72.1", "74.5"]
  expect heights(tab, "#survival .line") == before[..2] + [Text("72.1")] + before[2..]
  tab.click("Remove this point from Survival")
  expect heights(tab, "#survival .line") == before and tab.is_disabled("Reset")
}

test "the egg's point can't be moved sideways, removed or split from age 1" {
  tab = open_tab("/")
  expect tab.is_disabled("Survival point’s age")
  expect tab.is_disabled("Remove this point from Survival")
  expect tab.is_disabled("Add a point to Survival")
}

test "a point can be removed with the keyboard alone" {
  tab = open_tab("/")
  press_until(tab, "tab", "Survival, age 8, best estimate")
  tab.press("enter")
  press_until(tab, "tab", "Remove this point from Survival")
  tab.press("enter")
  expect heights(tab, "#survival .line") == ["45.0", "70.0", "79.0", "81.0", "83.0", "80.0"]
}

test "the keyboard can go from any handle to its number, and its point stays selected" {
  set_time_limit(120s)
  (title, unit, ages) = each(
    ("Survival", "% surviving", [0, 1, 8, 16, 24, 38, 54][..]),
    ("Offspring", "number of eggs", [27, 40, 54][..]),
  )
  tab = open_tab("/")
  for age in ages {
    for estimate in [Estimate.best, Estimate.high, Estimate.low] {
      handle = "{title}, {age_name(age)}, {estimate.name} estimate"
      field = "{estimate.label} {unit}"
      press_until(tab, "tab", handle)
      tab.press("enter")
      expect tab.is_focused(field) and tab.value("{title} point’s age") == "{age}"
      expect level_of(tab, handle).starts_with(tab.value(field))
    }
  }
}
