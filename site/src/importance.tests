import test_tabs { css, open_tab, role, wait }
import ./helpers { bar_at, enter, heights, make_plan, press_until, text_of }

with test_tabs

test "the shares of growth, by stage and by age" {
  tab = open_tab("/")
  expect tab.texts(css("#importance dt")) == ["Eggs and hatchlings", "Young, 1–21", "Adults, 22–54"]
  expect tab.texts(css("#importance dd")) == ["3.4%", "70.4%", "26.3%"]
  expect text_of(tab, "#importance .top dt") == "Young, 1–21"

  // The scale goes up to 4%.
  expect bar_at(tab, "#importance", 30) == ("Age 30: 1.2%", "29.8")
}

test "the gain from preventing a tenth of the deaths" {
  tab = open_tab("/")
  tab.click("Gain from protecting")
  expect tab.texts(css("#importance dd")) == ["+0.37 points", "+2.17 points", "+0.59 points"]
  expect bar_at(tab, "#importance", 30).0 == "Age 30: +0.025 points"
}

test "what one turtle is worth in eggs" {
  tab = open_tab("/")
  tab.click("Worth of one turtle")
  expect tab.texts(css("#importance dd")) == ["1 egg", "up to 266 eggs", "up to 544 eggs"]
  expect text_of(tab, "#importance .top dt") == "Adults, 22–54"
  expect bar_at(tab, "#importance", 30).0 == "Age 30: 524 eggs"
}

test "when nothing lives to breed, the page says so in place of a chart" {
  tab = open_tab("/")
  enter(tab, "Best % surviving", "0")
  expect tab.count(css("#importance .bars")) == 0 and tab.count(css("#importance .empty")) == 1
}

test "a plan changes none of the measures" {
  tab = open_tab("/")
  tab.click(each("Share of growth", "Gain from protecting", "Worth of one turtle"))
  (by_stage, by_age) = (tab.texts(css("#importance dd")), heights(tab, "#importance .bars"))
  make_plan(tab)
  expect tab.texts(css("#importance dd")) == by_stage
  expect heights(tab, "#importance .bars") == by_age
}

test "the shares follow the curves" {
  tab = open_tab("/")
  enter(tab, "Best % surviving", "20")
  expect tab.texts(css("#importance dd")) == ["3.2%", "67.9%", "28.9%"]
}

test "the gain at one age can be read with the keyboard alone" {
  tab = open_tab("/")
  tab.press_in("Share of growth", "right")
  press_until(tab, "tab", css("#importance .column:first-child"))
  for _ in 0..30 { tab.press("right") }
  wait(1s)
  expect tab.texts(role(:tooltip)) == ["Age 30: +0.025 points"]
}

test "when every nest is lost, the gain is all in protecting the eggs" {
  tab = open_tab("/")
  enter(tab, "Best % surviving", "0")
  tab.click("Gain from protecting")

  // Saving a tenth of the eggs takes growth from −100% to −8.17%.
  expect tab.texts(css("#importance dd")) == ["+91.83 points", "+0.000 points", "+0.000 points"]
  expect text_of(tab, "#importance .top dt") == "Eggs and hatchlings"
}

test "a turtle at an age that no egg reaches is worth what she'll lay" {
  tab = open_tab("/")
  tab.focus("Survival, age 38, best estimate")
  enter(tab, "Best % surviving", "0")
  expect text_of(tab, "#rate") == "−6.0%"
  expect bar_at(tab, "#importance", 50) == ("Age 50: 0.0%", "0.0")

  tab.click("Worth of one turtle")
  expect [38, 39, 50, 54].map(age => bar_at(tab, "#importance", age).0)
    == ["Age 38: 83 eggs", "Age 39: 89 eggs", "Age 50: 216 eggs", "Age 54: 80 eggs"]
  expect tab.texts(css("#importance dd")).last() == "up to 216 eggs"

  // The scale goes up to 250 eggs.
  expect bar_at(tab, "#importance", 50).1 == "86.5"
}
