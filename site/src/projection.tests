import test_tabs { css, open_tab }
import ./helpers { heights }

with test_tabs

test "the chart follows the adults from today, between their low and high estimates" {
  tab = open_tab("/")
  expect tab.texts(css("#projection .up-label")) == ["0", "1k", "2k", "3k", "4k", "5k"]

  // These are percentages of 5,000, in years 0, 50 and 100.
  best = heights(tab, "#projection .unprotected .line")
  expect [best[0], best[50], best[100]] == ["80.0", "12.9", "2.1"]

  // The band goes back along the high estimate, and then forward along the low one.
  band = heights(tab, "#projection .unprotected .band")
  expect [band[50], band[151]] == ["55.0", "2.8"]
  expect tab.count(css("#projection .protected")) == 0
}

test "with a plan, the band is the plan's" {
  tab = open_tab("/")
  tab.type("Deaths prevented by Keep adults out of nets", "30")

  // In year 50 there are 6,400 adults on the high estimates and 451 on the low, on a scale of
  // 5,000.
  band = heights(tab, "#projection .protected .band")
  expect [band[50], band[151]] == ["128.0", "9.0"]
}
