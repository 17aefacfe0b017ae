import test_tabs { BrowserTab, css, open_blank_tab, open_tab }
import ./helpers { heights, level_of, text_of }

with test_tabs

const egg = "Survival, egg, best estimate"

// Presses a handle and moves it by these percentages of the plot, without letting go.
fn pull(tab: BrowserTab, chart: Str, handle: Str, right: F64, up: F64) {
  tab.hover(handle)
  (plot, from) = (tab.bounding_box(css("{chart} .plot")), tab.bounding_box(handle))
  x = from.x + from.width / 2.0 - plot.x + plot.width * right / 100.0
  y = from.y + from.height / 2.0 - plot.y - plot.height * up / 100.0
  tab.pointer_down()
  tab.point_at(css("{chart} .plot"), x, y)
}

fn is_about(level: Str, expected: F64) -> Bool {
  number = (level.words().list()[0].replace("%", "")).to_float() else panic("{level} isn't a level")

  // A pointer moves by whole pixels, each of which is about half a percent.
  (number - expected).abs() <= 0.6
}

test "the curves are drawn through their points" {
  tab = open_tab("/")
  expect heights(tab, "#survival .line") == ["45.0", "70.0", "75.0", "79.0", "81.0", "83.0", "80.0"]
  expect tab.texts(css("#breeding .up-label")).last() == "250"
  expect heights(tab, "#breeding .line") == ["0.0", "0.0", "56.0", "68.0", "64.0"]
  expect heights(tab, "#breeding .band")
    == ["80.0", "80.0", "64.0", "0.0", "0.0", "0.0", "0.0", "48.0", "56.0", "48.0"]
}

test "a drag moves a point with its estimates, and the verdict follows before it's let go" {
  tab = open_tab("/")
  pull(tab, "#survival", egg, 0.0, 80.0)
  expect level_of(tab, egg) == "100.0%" and text_of(tab, "#rate") == "−0.9%"
  expect text_of(tab, "#protection-1 .finding") == "Halts the decline at 17%"
  tab.pointer_up()
  tab.hover("Green")
  expect level_of(tab, egg) == "100.0%"
  expect level_of(tab, "Survival, egg, low estimate") == "95.0%"
}

test "an arrow moves its own estimate alone" {
  tab = open_tab("/")
  pull(tab, "#survival", "Survival, egg, low estimate", 0.0, -20.0)
  tab.pointer_up()
  expect is_about(level_of(tab, "Survival, egg, low estimate"), 20.0)
  expect level_of(tab, egg) == "45.0%" and text_of(tab, "#rate") == "−3.6%"
}

test "a sideways drag changes a point's age, and stops at its neighbor" {
  tab = open_tab("/")
  pull(tab, "#breeding", "Offspring, age 27, best estimate", 40.0, 10.0)
  tab.pointer_up()
  expect level_of(tab, "Offspring, age 39, best estimate") == "140 eggs"
}

test "Escape abandons a drag, and the rest of that drag does nothing" {
  tab = open_tab("/")
  pull(tab, "#survival", egg, 0.0, 30.0)
  expect is_about(level_of(tab, egg), 75.0)
  tab.press("escape")
  tab.point_at(css("#survival .plot"), 50.0, 5.0)
  tab.pointer_up()
  expect level_of(tab, egg) == "45.0%"
}

test "a touch that's interrupted is abandoned, and the next one works" {
  tab = open_blank_tab()
  tab.add_touch_screen()
  tab.visit("/")
  tab.finger_down(egg, 12.0, 12.0)
  tab.finger_move(css("#survival .plot"), 20.0, -40.0)
  expect level_of(tab, egg) == "100.0%"
  tab.cancel_touch()
  expect level_of(tab, egg) == "45.0%"

  tab.finger_down(egg, 12.0, 12.0)
  tab.finger_move(css("#survival .plot"), 20.0, -40.0)
  tab.finger_up()
  expect level_of(tab, egg) == "100.0%"
}

test "the arrow keys move a point, and Shift moves it further" {
  tab = open_tab("/")
  tab.press_in("Survival, age 8, best estimate", "up")
  tab.press("shift+down")
  tab.press("right")
  expect level_of(tab, "Survival, age 9, best estimate") == "70.5%"
  expect level_of(tab, "Survival, age 9, high estimate") == "72.0%"
}

test "if no egg hatches, the species dies out" {
  tab = open_tab("/")
  for _ in 0..10 { tab.press_in(egg, "shift+down") }
  expect level_of(tab, egg) == "0.0%" and text_of(tab, "#trend") == "Dying out"
}

test "each species keeps its own changes" {
  tab = open_tab("/")
  tab.press_in(egg, "up")
  tab.click("Green")
  expect level_of(tab, egg) == "13.0%"
  tab.click("Loggerhead")
  expect level_of(tab, egg) == "45.5%"
}

test "a whole drag is one step to undo, and a click is none" {
  tab = open_tab("/")
  tab.click(egg)
  expect tab.is_disabled("Undo")
  pull(tab, "#survival", egg, 0.0, 20.0)
  tab.point_at(css("#survival .plot"), 20.0, -40.0)
  tab.pointer_up()
  tab.click("Undo")
  expect level_of(tab, egg) == "45.0%" and tab.is_disabled("Undo")
}

test "Undo in the middle of a drag takes back just that drag" {
  tab = open_tab("/")
  tab.press_in(egg, "up")
  pull(tab, "#survival", egg, 0.0, 20.0)
  tab.press("ctrl+z")
  tab.point_at(css("#survival .plot"), 20.0, -40.0)
  tab.pointer_up()
  expect level_of(tab, egg) == "45.5%"
}

test "a point's handle sits on its curve, above its age" {
  tab = open_tab("/")
  plot = tab.bounding_box(css("#breeding .plot"))
  handle = tab.bounding_box("Offspring, age 40, best estimate")
  label = tab.bounding_box(css("#breeding .across-label", text: "40"))
  expect (handle.x + handle.width / 2.0 - label.x - label.width / 2.0).abs() <= 1.5
  expect (handle.y + handle.height / 2.0 - plot.y - plot.height * 0.32).abs() <= 1.5

  // Age 40 is 39 of 53 years along from 11% to 98.5%, and 170 eggs is 32% down from 250.
  expect (tab.attribute(css("#breeding .line"), "d") else "").contains(" 75.39,32.00 ")
}
