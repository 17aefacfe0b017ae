import test_tabs { css, open_tab, role, wait }
import ./curve { Level, curve_of }
import ./helpers { bar_at, enter, heights, make_plan, press_until, text_of }
import ./link { to_fragment }
import ./study { Study }

with test_tabs

test "the shares of growth, by stage and by age" {
  tab = open_tab("/")
  expect tab.texts(css("#importance dt")) == ["Eggs and hatchlings", "Young, 1–21", "Adults, 22–54"]
  expect tab.texts(css("#importance dd")) == ["3.4%", "70.4%", "26.3%"]
  expect text_of(tab, "#importance .top dt") == "Young, 1–21"

  // The scale goes up to 4%.
  expect bar_at(tab, "#importance", 30) == ("Age 30: 1.2%", "29.8")
}

test "the gain from preventing a tenth of the deaths" {
  tab = open_tab("/")
  tab.click("Gain from protecting")
  expect tab.texts(css("#importance dd")) == ["+0.37 points", "+2.17 points", "+0.59 points"]
  expect bar_at(tab, "#importance", 30).0 == "Age 30: +0.025 points"
}

test "what one turtle is worth in eggs" {
  tab = open_tab("/")
  tab.click("Worth of one turtle")
  expect tab.texts(css("#importance dd")) == ["1 egg", "up to 266 eggs", "up to 544 eggs"]
  expect text_of(tab, "#importance .top dt") == "Adults, 22–54"
  expect bar_at(tab, "#importance", 30).0 == "Age 30: 524 eggs"
  expect tab.count(css("#importance .off-the-top")) == 0
}

test "when nothing lives to breed, the page says so in place of a chart" {
  tab = open_tab("/")
  enter(tab, "Best % surviving", "0")
  expect tab.count(css("#importance .bars")) == 0 and tab.count(css("#importance .empty")) == 1
}

test "a plan changes none of the measures" {
  tab = open_tab("/")
  tab.click(each("Share of growth", "Gain from protecting", "Worth of one turtle"))
  (by_stage, by_age) = (tab.texts(css("#importance dd")), heights(tab, "#importance .bars"))
  make_plan(tab)
  expect tab.texts(css("#importance dd")) == by_stage
  expect heights(tab, "#importance .bars") == by_age
}

test "the shares follow the curves" {
  tab = open_tab("/")
  enter(tab, "Best % surviving", "20")
  expect tab.texts(css("#importance dd")) == ["3.2%", "67.9%", "28.9%"]
}

test "the gain at one age can be read with the keyboard alone" {
  tab = open_tab("/")
  tab.press_in("Share of growth", "right")
  press_until(tab, "tab", css("#importance .column:first-child"))
  for _ in 0..30 { tab.press("right") }
  wait(1s)
  expect tab.texts(role(:tooltip)) == ["Age 30: +0.025 points"]
}

test "when every nest is lost, the gain is all in protecting the eggs" {
  tab = open_tab("/")
  enter(tab, "Best % surviving", "0")
  tab.click("Gain from protecting")

  // Saving a tenth of the eggs takes growth from −100% to −8.17%.
  expect tab.texts(css("#importance dd")) == ["+91.83 points", "+0.000 points", "+0.000 points"]
  expect text_of(tab, "#importance .top dt") == "Eggs and hatchlings"
}

test "a turtle at an age that no egg reaches is worth what she'll lay" {
  tab = open_tab("/")
  tab.focus("Survival, age 38, best estimate")
  enter(tab, "Best % surviving", "0")
  expect text_of(tab, "#rate") == "−6.0%"
  expect bar_at(tab, "#importance", 50) == ("Age 50: 0.0%", "0.0")

  tab.click("Worth of one turtle")
  expect [38, 39, 50, 54].map(age => bar_at(tab, "#importance", age).0)
    == ["Age 38: 83 eggs", "Age 39: 89 eggs", "Age 50: 216 eggs", "Age 54: 80 eggs"]
  expect tab.texts(css("#importance dd")).last() == "up to 216 eggs"

  // The scale goes up to 250 eggs.
  expect bar_at(tab, "#importance", 50).1 == "86.5"
}

// A link to greens whose three estimates are alike, from each point's age and level.
fn greens_with(survival: [(Int, Level)], breeding: [(Int, Level)]) -> Text {
  [lives, lays] = [survival, breeding].map(points => {
    curve_of(points.map(((age, level)) => (age, level, level, level)))
  }) else panic("there are two curves")

  greens = Study(:green).with_curve(:survival, lives).with_curve(:breeding, lays)
  "/#{to_fragment(greens)}"
}

test "a worth too vast to write out is put into words, on a chart whose labels fit" {
  tab = open_tab(greens_with([(0, 1), (1, 0), (2, 1000), (70, 1000)], [(1, 1), (70, 1000)]))
  tab.resize(each(1280, 360), 800)
  tab.click("Worth of one turtle")
  expect bar_at(tab, "#importance", 2) == ("Age 2: over a trillion eggs", "1000.0")
  expect bar_at(tab, "#importance", 70).0 == "Age 70: 500 eggs"
  expect tab.texts(css("#importance dd"))
    == ["1 egg", "over a trillion eggs", "over a trillion eggs"]
  expect tab.texts(css("#importance .up-label")) == ["0", "200B", "400B", "600B", "800B", "1T"]
  expect text_of(tab, "#importance .off-the-top") == "Bars of over a trillion eggs run off the top."

  chart = tab.bounding_box(css("#importance .chart"))
  expect tab.bounding_boxes(css("#importance .up-label")).all(label => label.x >= chart.x)
  expect not tab.overflows_horizontally(css("html"))
}

test "the vastest worth that curves can give is still a number in the download" {
  // The population shrinks some 12,000 times a year, and each year to wait multiplies a worth by
  // that.
  tab = open_tab(
    greens_with([(0, 1), (1, 1), (2, 0), (3, 1000), (70, 1000)], [(1, 0), (69, 1), (70, 1000)])
  )
  tab.click("The life table")
  tab.click("Download CSV")
  worth =
    tab.downloads()[0].text().lines()[4].cut_last(',').1?.to_float() else panic("it's a number")
  expect 1e275 < worth < 1e277
}
