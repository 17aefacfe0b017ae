import test_tabs { BrowserTab, css, open_tab, wait }
import ./helpers { bar_at, enter, heights, nests, nets, slide, text_of }

with test_tabs

const years = "Years from today"

test "the readout gives the adults in the chosen year" {
  tab = open_tab("/")
  expect text_of(tab, "#readout")
    == "1,930 in 20 years, or 1,220 to 3,010 on the low and high estimates"
  tab.type(years, "50")
  slide(tab, nets, 90)
  expect text_of(tab, "#readout")
    == "19,200 with your plan in 50 years (7,340 to 48,500), 645 without"
}

test "today's count scales the population, and not its growth" {
  tab = open_tab("/")
  enter(tab, "Adult females today", "400")
  tab.type(years, "50")
  expect text_of(tab, "#readout") == "65 in 50 years, or 14 to 275 on the low and high estimates"
  expect text_of(tab, "#rate") == "−3.6%"
}

test "a count that isn't one changes nothing" {
  tab = open_tab("/")
  enter(tab, "Adult females today", each("0", "-4", "1.5", "10000001", ""))
  expect tab.is_disabled("Undo")
}

fn marked_age(tab: BrowserTab) -> Int? {
  bars = try tab.attribute(css("#age-classes .bars"), "d")
  marked = try tab.attribute(css("#age-classes .marked"), "d")
  bars.cut_text(marked).0.bytes.count(byte => byte == 'M')
}

test "today's eggs advance one class a year, until they're past the oldest" {
  tab = open_tab("/")
  tab.type(years, "0")
  expect marked_age(tab) == 0 and bar_at(tab, "#age-classes", 0).0 == "Eggs: 201,000"
  tab.type(years, "1")
  expect marked_age(tab) == 1 and bar_at(tab, "#age-classes", 1).0 == "Age 1: 90,400"
  tab.type(years, "20")
  expect text_of(tab, "#cohort") == "Of today’s 201,000 female eggs, 438 reach age 20."

  // The scale runs from 1 to a million, and 438 is 10 to the power of 2.64.
  expect tab.texts(css("#age-classes .up-label")) == ["1M", "10k", "100", "1"]
  expect bar_at(tab, "#age-classes", 20) == ("Age 20: 438", "44.0") and marked_age(tab) == 20
  tab.type(years, "55")
  expect tab.count(css("#age-classes .marked")) == 0
  expect text_of(tab, "#cohort") == "None of today’s 201,000 female eggs is alive now."
}

test "the age classes follow the plan" {
  tab = open_tab("/")
  slide(tab, nests, 90)
  tab.type(years, "1")
  expect bar_at(tab, "#age-classes", 1).0 == "Age 1: 190,000"
}

test "Play steps through the years, stops at the end, and then starts from today" {
  tab = open_tab("/")
  tab.type(years, "96")
  tab.click("Play the years")
  wait(400ms)
  expect tab.value(years) == "98"
  wait(2s)
  expect tab.value(years) == "100"
  tab.click("Play the years")
  wait(200ms)
  tab.click("Pause")
  wait(1s)
  expect tab.value(years) == "1"
}

test "moving the slider stops the years from playing" {
  tab = open_tab("/")
  tab.click("Play the years")
  tab.type(years, "70")
  wait(1s)
  expect tab.value(years) == "70" and tab.is_visible("Play the years")
}

test "the marker follows the year, and the dashes stay at today's numbers" {
  tab = open_tab("/")
  tab.type(years, "75")
  plot = tab.bounding_box(css("#projection .plot"))
  expect (tab.bounding_box(css(".now")).x - plot.x - plot.width * 0.75).abs() <= 1.0

  // Today's 201,000 eggs are 10 to the power of 5.30, on a scale that ends at 6.
  expect heights(tab, "#age-classes .dashes")[0] == "88.4"
}
