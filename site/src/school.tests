import test_tabs { css, open_tab }
import ./helpers { nets, slide, text_of }

with test_tabs

test "the school has as many turtles as its caption says" {
  tab = open_tab("/")
  tab.type("Years from today", "50")

  // That's 645 adults of 4,000.
  expect text_of(tab, "#school figcaption") == "Adults in 50 years: 3 for every 20 today"
  expect tab.count(css(".turtle.alive")) == 3
  tab.type("Years from today", "0")
  expect tab.count(css(".turtle.alive")) == 20
}

test "a boom fills the school, and its caption says that there are more" {
  tab = open_tab("/")
  slide(tab, nets, 90)
  expect text_of(tab, "#school figcaption") == "Adults in 20 years: over 40 for every 20 today"
  expect tab.count(css(".turtle.alive")) == 40
}

test "the caption says when there's under one turtle to draw, and today what each stands for" {
  tab = open_tab("/")
  tab.click("Leatherback")
  tab.type("Years from today", "50")
  expect text_of(tab, "#school figcaption") == "Adults in 50 years: fewer than 1 for every 20 today"
  tab.type("Years from today", "0")
  expect text_of(tab, "#school figcaption")
    == "Each turtle stands for a twentieth of today’s adults"
  expect text_of(tab, "#cohort") == "Follow today’s 60,700 female eggs as they age."
}
