import test_tabs { css, open_tab }
import ./details { Entries }
import ./helpers {
  add_population, enter, heights, nests, nets, open_north_beach, slide, text_of, verdict_of,
}

with test_tabs

// The expected numbers in the page tests come from a separate calculation, in floating point.

test "the page opens on the loggerhead's decline" {
  tab = open_tab("/")
  expect text_of(tab, "#trend") == "Declining" and text_of(tab, "#rate") == "−3.6%"
  expect tab.texts(css("#range dd")) == ["−6.8%", "−0.5%"]
  expect text_of(tab, "#pace")
    == "The population halves in 19 years. It declines even on the high estimates."
}

test "the README's example goes from that decline to a plan that halts it" {
  tab = open_tab("/")
  tab.click("Compare")
  expect tab.texts(css(".finding"))[..2] == ["Insufficient on its own", "Halts the decline at 57%"]
  slide(tab, nests, 90)
  expect verdict_of(tab) == ["Declining", "−1.1%"]
  tab.click("Just enough: 20% for {nets}")
  expect verdict_of(tab) == ["Holding steady", "+0.01%"]
  expect text_of(tab, "#pace").ends_with("On the low estimates it would still decline.")
  slide(tab, nets, 60)
  expect verdict_of(tab) == ["Recovering", "+2.5%"]
  expect text_of(tab, "#pace").ends_with("It holds even on the low estimates.")
  expect tab.texts(css("#readout strong")) == ["5,030", "1,930"]
  tab.click("Reset")
  expect verdict_of(tab) == ["Declining", "−3.6%"]
}

test "each species has its own verdict" {
  tab = open_tab("/")
  tab.click("Green")
  expect tab.attribute("Green", "aria-pressed") == "true"
  expect text_of(tab, "#rate") == "−1.3%"
  expect text_of(tab, "#pace")
    == "The population halves in 53 years. On the high estimates it wouldn’t decline."
}

test "the summary says which protections are enough, and leads to them" {
  tab = open_tab("/")
  expect text_of(tab, "#summary") == "2 of the 3 protections can each halt the decline alone."
  tab.click("Leatherback")
  expect text_of(tab, "#summary") == "No protection can halt the decline on its own."
  tab.click("Kemp’s ridley")
  expect text_of(tab, "#summary") == "Any one of the protections can halt the decline alone."
  tab.click("Green")
  expect text_of(tab, "#summary") == "Only “Guard the nests” can halt the decline on its own."
  enter(tab, "Best % surviving", "50")
  expect text_of(tab, "#summary") == "There’s no decline to halt."
  tab.click("Compare")
  expect tab.is_focused(css("#protections"))
}

test "the page fits a phone, where the verdict stays in sight" {
  tab = open_tab("/")
  expect not tab.is_visible(css("#verdict-bar"))
  tab.resize(360, 740)
  tab.click("Just enough: 57% for Keep adults out of nets")
  tab.click("The life table")
  expect not tab.overflows_horizontally(css("html"))
  expect tab.texts(css("#verdict-bar span")) == ["Holding steady with your plan", "+0.05% a year"]
  bar = tab.bounding_box(css("#verdict-bar"))
  expect bar.y + bar.height == 740.0
}

test "nothing that's clicked or typed breaks the page" {
  set_time_limit(120s)
  open_tab("/").run_random_steps(120)
}

test "the wildest boom is still drawn and put into words" {
  tab = open_tab("/")
  enter(tab, "Best % surviving", "100")
  tab.focus("Offspring, age 1, best estimate")
  enter(tab, "Best number of eggs", "1000")
  enter(tab, "Adult females today", "10000000")
  tab.type("Years from today", "100")
  expect text_of(tab, "#trend") == "Recovering"
  expect text_of(tab, "#readout").starts_with("over a trillion in 100 years")
  for measure in ["Gain from protecting", "Worth of one turtle"] {
    tab.click(measure)
    expect not tab.screen().contains("NaN") and tab.count(css("#importance .bars")) == 1
  }
}

test "the shortest life and the longest name fit a phone" {
  set_time_limit(120s)
  table = "age,survival_percent,eggs\n0,10,\n1,50,0\n5,50,100"
  tab = open_tab("/")
  tab.resize(360, 740)
  add_population(tab, Entries { name: "W".repeat(40), adult_age: "2", adults_today: "50", table })
  expect tab.texts(css("#importance dt")) == ["Eggs and hatchlings", "Young, age 1", "Adults, 2–5"]
  (eggs, hatchlings) = (tab.bounding_box(css("#reading-0")), tab.bounding_box(css("#reading-1")))
  expect eggs.x + eggs.width <= hatchlings.x and not tab.overflows_horizontally(css("html"))
  for (button, answer) in [("Edit", "Cancel"), ("Delete", "Keep it")] {
    tab.click(button)
    box = tab.bounding_box(css("dialog"))
    expect box.x >= 0.0
      and box.x + box.width <= 360.0
      and not tab.overflows_horizontally(css("dialog"))
    tab.click(answer)
  }
}

test "nothing that's clicked or typed breaks a population's page" {
  set_time_limit(120s)
  open_north_beach().run_random_steps(120)
}

test "the wildest population is still drawn and put into words" {
  table = each(
    "age,survival_percent,eggs\n0,100,\n1,100,1000\n100,100,1000",
    "age,survival_percent,eggs\n0,0.1,\n1,100,1\n2,,0\n100,100,0",
  )
  tab = open_tab("/")
  add_population(tab, Entries { name: "Wild", adult_age: "100", adults_today: "10000000", table })
  tab.type("Years from today", "100")
  for measure in ["Share of growth", "Gain from protecting", "Worth of one turtle"] {
    tab.click(measure)
    expect not tab.screen().contains("NaN") and tab.count(css(".bars")) == 2
    expect not heights(tab, "#age-classes .bars").has("NaN")
  }
}

test "a forecast with no turtle in it isn't a recovery, if today's eggs were too few to count" {
  table = "age,survival_percent,eggs\n0,0.1,\n1,100,1\n2,,0\n100,100,0"
  tab = open_tab("/")
  add_population(tab, Entries { name: "Wild", adult_age: "100", adults_today: "10", table })
  expect text_of(tab, "#trend") == "Declining"
  enter(tab, "Best % surviving", "100")
  tab.focus("Offspring, age 1, best estimate")
  enter(tab, "Best number of eggs", "10")
  expect text_of(tab, "#trend") == "Dying out" and text_of(tab, "#rate") == "+400.0%"
  expect text_of(tab, "#pace") == "No turtle is left to grow at this rate."
}
