import test_tabs { css, open_tab }
import ./helpers { bar_at, enter, grounds, heights, make_plan, nests, set_years, slide, text_of }

with test_tabs

test "the curve and the odds of reaching adulthood" {
  tab = open_tab("/")
  expect text_of(tab, "#odds") == "An egg’s chance of reaching adulthood, at 22, is 1 in 714."
  expect tab.texts(css("#survivors .up-label")) == ["All", "1/1k", "1/1M", "1/1B"]
  line = heights(tab, "#survivors .natural .line")

  // The path rounds age 1 to 96.15% of the way up.
  expect [line[0], line[1], line[22], line[54]] == ["100.0", "96.2", "68.3", "37.0"]

  // The band goes back from age 54 on the high estimates, and then forward on the low ones.
  band = heights(tab, "#survivors .band")
  expect [band[54 - 1], band[55 + 1]] == ["96.7", "95.6"]
}

test "a plan raises the odds" {
  tab = open_tab("/")
  slide(tab, nests, 90)
  expect text_of(tab, "#odds")
    == "An egg’s chance of reaching adulthood, at 22, is 1 in 714, or 1 in 340 with your plan."
  expect heights(tab, "#survivors .dashes")[22] == "71.9"
}

test "today's eggs miss a nest guard that starts next year" {
  tab = open_tab("/")
  expect tab.count(css("#followed")) == 0
  slide(tab, nests, 90)
  expect text_of(tab, "#followed").contains("follow today’s eggs")
  expect text_of(tab, "#cohort") == "Of today’s 201,000 female eggs, 921 reach age 20."
  tab.type("Years from today", "23")
  expect text_of(tab, "#readout .protected strong") == "2,280"

  set_years(tab, nests, "2", "")
  expect text_of(tab, "#readout .protected strong") == "2,030"
  tab.type("Years from today", "20")
  expect text_of(tab, "#cohort") == "Of today’s 201,000 female eggs, 438 reach age 20."

  // Next year's eggs are guarded, and are a year behind.
  expect [19, 20].map(age => bar_at(tab, "#age-classes", age).0) == ["Age 19: 1,110", "Age 20: 438"]
  expect text_of(tab, "#odds")
    == "An egg’s chance of reaching adulthood, at 22, is 1 in 714, with your plan too."
  expect heights(tab, "#survivors .dashes") == heights(tab, "#survivors .natural .line")
}

test "today's eggs get a late protection from the age that they've reached by then" {
  tab = open_tab("/")
  slide(tab, grounds, 35)
  set_years(tab, grounds, "13", "")
  expect text_of(tab, "#cohort") == "Of today’s 201,000 female eggs, 910 reach age 20."
  expect text_of(tab, "#odds").ends_with("is 1 in 714, or 1 in 291 with your plan.")
  expect text_of(tab, "#readout .protected strong") == "2,810"
  (dashed, natural) =
    (heights(tab, "#survivors .dashes"), heights(tab, "#survivors .natural .line"))
  expect dashed[..13] == natural[..13] and dashed[13] != natural[13]
}

test "a plan leaves the unprotected line and its band where they were" {
  tab = open_tab("/")
  path = each("#survivors .natural .line", "#survivors .natural .band")
  without_plan = heights(tab, path)
  make_plan(tab)
  expect heights(tab, path) == without_plan
}

test "the line never rises, even where yearly survival does" {
  tab = open_tab("/")
  enter(tab, "Best % surviving", each("0", "0.1", "100"))
  for age in [8, 16] {
    tab.focus("Survival, age {age}, best estimate")
    enter(tab, "Best % surviving", "100")
  }

  line =
    heights(tab, "#survivors .line").map(height => height.to_float() else panic("not a height"))
  for age in 1..line.size { expect line[age] <= line[age - 1] }
}
