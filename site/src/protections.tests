import test_tabs { BrowserTab, css, open_tab }
import ./gestures { drag_nets, thumb_at }
import ./helpers { effort_of, enter, heights, make_plan, nests, nets, slide, slider_of, text_of }

with test_tabs

fn findings(tab: BrowserTab) -> List<Text> { tab.texts(css(".finding")) }

test "each protection says what it needs, on each estimate" {
  tab = open_tab("/")
  expect tab.texts(css("#protections li h3 small"))
    == ["eggs and hatchlings", "ages 22–54", "ages 8–21"]
  expect findings(tab)
    == ["Insufficient on its own", "Halts the decline at 57%", "Halts the decline at 28%"]
  expect text_of(tab, "#protection-0 .explanation")
    == "Even at its 90% maximum, growth is −1.1% a year."
  expect tab.texts(css(".estimates")) == [
    "Low estimates: insufficient. High estimates: needs 16%.",
    "Low estimates: needs 89%. High estimates: needs 10%.",
    "Low estimates: insufficient. High estimates: needs 5%.",
  ]
}

test "just enough halts the decline, and one point less doesn't" {
  tab = open_tab("/")
  tab.click("Just enough: 57% for Keep adults out of nets")
  expect text_of(tab, "#trend") == "Holding steady" and text_of(tab, "#rate") == "+0.05%"
  expect text_of(tab, "#protection-0 .help") == "The rest of your plan is enough."
  slide(tab, nets, 56)
  expect text_of(tab, "#trend") == "Declining" and text_of(tab, "#rate") == "−0.01%"
}

test "a plan lowers what the other protections need, but not what they need on their own" {
  tab = open_tab("/")
  slide(tab, nests, 90)
  expect text_of(tab, "#rate") == "−1.1%"
  expect tab.texts(css(".shortcuts button")) == ["Just enough: 20%", "Just enough: 9%"]
  expect findings(tab)
    == ["Insufficient on its own", "Halts the decline at 57%", "Halts the decline at 28%"]
}

test "what's said of each protection on its own is the same with a plan as without" {
  tab = open_tab("/")
  if each(false, true) { make_plan(tab) }
  expect text_of(tab, "#summary") == "2 of the 3 protections can each halt the decline alone."
  expect tab.texts(css(".finding.insufficient")) == ["Insufficient on its own"]
  expect tab.texts(css(".explanation")) == [
    "Even at its 90% maximum, growth is −1.1% a year.",
    "It has to prevent 57% of the deaths at these ages.",
    "It has to prevent 28% of the deaths at these ages.",
  ]
  expect text_of(tab, "#protection-1 .estimates")
    == "Low estimates: needs 89%. High estimates: needs 10%."
}

test "leatherbacks need two protections at once" {
  tab = open_tab("/")
  tab.click("Leatherback")
  expect findings(tab) == List.filled(3, Text("Insufficient on its own"))
  slide(tab, nests, 25)
  tab.click("Just enough: 60% for Keep adults out of nets")
  expect text_of(tab, "#trend") == "Holding steady"
}

test "a population that isn't declining needs nothing" {
  tab = open_tab("/")
  tab.click("Green")
  enter(tab, "Best % surviving", "50")
  expect findings(tab) == List.filled(3, Text("No decline to halt"))
  expect tab.count(css(".shortcuts button")) == 0
  expect text_of(tab, "#protection-0 .explanation") == "At its 60% maximum, growth is +3.1% a year."
}

test "the projection shows the plan beside doing nothing" {
  tab = open_tab("/")
  slide(tab, nets, 90)
  expect text_of(tab, "#trend") == "Recovering"
  expect tab.texts(css("#range dd")) == ["+0.10%", "+4.8%"]

  // In year 50 there are 19,187 adults or 645, on a scale of 20,000.
  expect heights(tab, "#projection .protected .line")[50] == "95.9"
  expect heights(tab, "#projection .unprotected .line")[50] == "3.2"
}

test "the comparison runs each protection from doing nothing to its maximum, whatever the plan" {
  tab = open_tab("/")
  if each(false, true) { make_plan(tab) }
  expect tab.texts(css("#comparison .up-label")) == ["−4%", "−2%", "0%", "+2%", "+4%"]
  expect tab.texts(css(".crossing")) == ["57%", "28%"]

  // Growth of −3.58% is 5.2% of the way up. The lines end at −1.12%, +2.46% and +0.90%.
  // The last of those is 61.25% of the way up, once its path has rounded it.
  traces = [0, 1, 2].map(id => heights(tab, "#comparison .ink-{id} .line"))
  expect traces.map(line => line.first()) == ["5.2", "5.2", "5.2"]
  expect traces.map(line => line.last()) == ["36.0", "80.7", "61.3"]
  expect tab.attribute(css("#comparison .ink-1 .dot"), "data-tip")
    == "Keep adults out of nets: +2.5% a year at its maximum"
}

test "the survival chart shows what the plan does, at just the ages that it covers" {
  tab = open_tab("/")
  slide(tab, nets, 50)
  planned = heights(tab, "#survival .dashes")
  expect [planned[0], planned[20], planned[24], planned[54]] == ["45.0", "80.0", "90.5", "90.0"]
}

test "Escape abandons a slider's drag, and the next drag is kept" {
  tab = open_tab("/")
  drag_nets(tab, :mouse, 45)
  tab.press("escape")
  (x, y) = thumb_at(tab, nets, 45)
  tab.point_at(slider_of(nets), x + 4.0, y)
  tab.pointer_up()
  expect effort_of(tab, nets) == "0"
    and text_of(tab, "#protection-1 .effort") == "Prevent 0% of deaths"
  expect text_of(tab, "#rate") == "−3.6%" and tab.is_disabled("Undo")
  tab.reload()
  expect effort_of(tab, nets) == "0"

  drag_nets(tab, :mouse, 57)
  tab.pointer_up()
  tab.reload()
  expect effort_of(tab, nets) == "57" and text_of(tab, "#rate") == "+0.05%"
}
