import test_tabs { css, open_tab }
import ./helpers { enter, heights, make_plan, text_of }

with test_tabs

test "the curve and the odds of reaching adulthood" {
  tab = open_tab("/")
  expect text_of(tab, "#odds") == "An egg’s chance of reaching adulthood, at 22, is 1 in 714."
  expect tab.texts(css("#survivors .up-label")) == ["All", "1/1k", "1/1M", "1/1B"]
  line = heights(tab, "#survivors .natural .line")

  // The path rounds age 1 to 96.15% of the way up.
  expect [line[0], line[1], line[22], line[54]] == ["100.0", "96.2", "68.3", "37.0"]

  // The band goes back from age 54 on the high estimates, and then forward on the low ones.
  band = heights(tab, "#survivors .band")
  expect [band[54 - 1], band[55 + 1]] == ["96.7", "95.6"]
}

test "a plan raises the odds" {
  tab = open_tab("/")
  tab.type("Deaths prevented by Guard the nests", "90")
  expect text_of(tab, "#odds")
    == "An egg’s chance of reaching adulthood, at 22, is 1 in 714, or 1 in 340 with your plan."
  expect heights(tab, "#survivors .dashes")[22] == "71.9"
}

test "a plan leaves the unprotected line and its band where they were" {
  tab = open_tab("/")
  path = each("#survivors .natural .line", "#survivors .natural .band")
  without_plan = heights(tab, path)
  make_plan(tab)
  expect heights(tab, path) == without_plan
}

test "the line never rises, even where yearly survival does" {
  tab = open_tab("/")
  enter(tab, "Best % surviving", each("0", "0.1", "100"))
  for age in [8, 16] {
    tab.focus("Survival, age {age}, best estimate")
    enter(tab, "Best % surviving", "100")
  }

  line =
    heights(tab, "#survivors .line").map(height => height.to_float() else panic("not a height"))
  for age in 1..line.size { expect line[age] <= line[age - 1] }
}
