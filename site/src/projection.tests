import test_tabs { BrowserTab, css, open_tab }
import ./helpers { enter, heights, nests, nets, slide }

with test_tabs

test "the chart follows the adults from today, between their low and high estimates" {
  tab = open_tab("/")
  expect tab.texts(css("#projection .up-label")) == ["0", "1k", "2k", "3k", "4k", "5k"]

  // These are percentages of 5,000, in years 0, 50 and 100.
  best = heights(tab, "#projection .unprotected .line")
  expect [best[0], best[50], best[100]] == ["80.0", "12.9", "2.1"]

  // The band goes back along the high estimate, and then forward along the low one.
  band = heights(tab, "#projection .unprotected .band")
  expect [band[50], band[151]] == ["55.0", "2.8"]
  expect tab.count(css("#projection .protected")) == 0
}

test "with a plan, the band is the plan's" {
  tab = open_tab("/")
  slide(tab, nets, 30)

  // In year 50 there are 6,400 adults on the high estimates and 451 on the low, on a scale of
  // 5,000.
  band = heights(tab, "#projection .protected .band")
  expect [band[50], band[151]] == ["128.0", "9.0"]
}

fn warnings(tab: BrowserTab) -> List<Text> { tab.texts(css("#projection .off-the-top")) }

test "the chart says when the high estimate runs off its top" {
  tab = open_tab("/")
  tab.click("Leatherback")
  expect warnings(tab).is_empty()
  slide(tab, nests, 25)
  slide(tab, nets, 60)
  expect warnings(tab) == ["The high estimate runs off the top."]
}

fn is_over_the_top(drawn: [Text]) -> Bool {
  drawn.any(height => (height.to_float() else panic("{height} is no height")) > 100.0)
}

test "the chart names just the lines that are drawn past its top" {
  (survival, effort, expected) = each(
    ("13", 0, "The high estimate runs off the top."),
    ("50", 40, "The best and high estimates run off the top."),
    ("80", 40, "The best and high estimates run off the top. So does the dashed line."),
    ("100", 0, "The best and high estimates run off the top."),
    ("100", 40, "All three estimates run off the top. So does the dashed line."),
  )
  tab = open_tab("/")
  tab.click("Green")
  enter(tab, if survival == "100" { "Low % surviving" } else { "Best % surviving" }, survival)
  slide(tab, nets, effort)
  expect warnings(tab) == [Text(expected)]

  band = heights(tab, "#projection .band")
  expect is_over_the_top(band[..101])
  expect is_over_the_top(band[101..]) == expected.starts_with("All")
  expect is_over_the_top(heights(tab, "#projection .line:not(.dashes)"))
    == not expected.starts_with("The high")
  if effort > 0 {
    expect is_over_the_top(heights(tab, "#projection .dashes")) == expected.contains("dashed")
  }
}

test "on a phone, the longest of those words fit, and move nothing" {
  tab = open_tab("/")
  tab.resize(360, 740)
  height = tab.bounding_box(css("#projection")).height
  tab.click("Green")
  enter(tab, "Best % surviving", "80")
  slide(tab, nets, 40)
  words = tab.bounding_box(css("#projection .off-the-top span"))
  expect not words.overlaps(tab.bounding_box("Adult females today"))
  expect words.x + words.width <= 360.0 and tab.bounding_box(css("#projection")).height == height
}
