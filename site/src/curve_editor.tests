import random
import test_tabs { BrowserTab, css, open_tab }
import ./curve { Age, Level, curve_of }
import ./details { Entries }
import ./gestures { open_touch_screen }
import ./helpers {
  add_population, dense_entries, egg, enter, heights, level_of, north_beach, open_study, outlook_of,
  save_form, text_of,
}

with test_tabs

// Presses a handle and moves it by these percentages of the plot, without letting go.
fn pull(tab: BrowserTab, chart: Str, handle: Str, right: F64, up: F64) {
  tab.hover(handle)
  (plot, from) = (tab.bounding_box(css("{chart} .plot")), tab.bounding_box(handle))
  x = from.x + from.width / 2.0 - plot.x + plot.width * right / 100.0
  y = from.y + from.height / 2.0 - plot.y - plot.height * up / 100.0
  tab.pointer_down()
  tab.point_at(css("{chart} .plot"), x, y)
}

fn is_about(level: Str, expected: F64) -> Bool {
  number = (level.words().list()[0].replace("%", "")).to_float() else panic("{level} isn't a level")

  // A pointer moves by whole pixels, each of which is about half a percent.
  (number - expected).abs() <= 0.6
}

test "the curves are drawn through their points" {
  tab = open_tab("/")
  expect heights(tab, "#survival .line") == ["45.0", "70.0", "75.0", "79.0", "81.0", "83.0", "80.0"]
  expect tab.texts(css("#breeding .up-label")).last() == "250"
  expect heights(tab, "#breeding .line") == ["0.0", "0.0", "56.0", "68.0", "64.0"]
  expect heights(tab, "#breeding .band")
    == ["80.0", "80.0", "64.0", "0.0", "0.0", "0.0", "0.0", "48.0", "56.0", "48.0"]
}

test "a drag moves a point with its estimates, and the verdict follows before it's let go" {
  tab = open_tab("/")
  pull(tab, "#survival", egg, 0.0, 80.0)
  expect level_of(tab, egg) == "100.0%" and text_of(tab, "#rate") == "−0.9%"
  expect text_of(tab, "#protection-1 .finding") == "Halts the decline at 17%"
  tab.pointer_up()
  tab.hover("Green")
  expect level_of(tab, egg) == "100.0%"
  expect level_of(tab, "Survival, egg, low estimate") == "95.0%"
}

test "an arrow moves its own estimate alone" {
  tab = open_tab("/")
  pull(tab, "#survival", "Survival, egg, low estimate", 0.0, -20.0)
  tab.pointer_up()
  expect is_about(level_of(tab, "Survival, egg, low estimate"), 20.0)
  expect level_of(tab, egg) == "45.0%" and text_of(tab, "#rate") == "−3.6%"
}

test "a sideways drag changes a point's age, and stops at its neighbor" {
  tab = open_tab("/")
  pull(tab, "#breeding", "Offspring, age 27, best estimate", 40.0, 10.0)
  tab.pointer_up()
  expect level_of(tab, "Offspring, age 39, best estimate") == "140 eggs"
}

test "Escape abandons a drag, and the rest of that drag does nothing" {
  tab = open_tab("/")
  pull(tab, "#survival", egg, 0.0, 30.0)
  expect is_about(level_of(tab, egg), 75.0)
  tab.press("escape")
  tab.point_at(css("#survival .plot"), 50.0, 5.0)
  tab.pointer_up()
  expect level_of(tab, egg) == "45.0%"
}

test "a touch that's interrupted is abandoned, and the next one works" {
  tab = open_touch_screen()
  tab.finger_down(egg, 12.0, 12.0)
  tab.finger_move(css("#survival .plot"), 20.0, -40.0)
  expect level_of(tab, egg) == "100.0%"
  tab.cancel_touch()
  expect level_of(tab, egg) == "45.0%"

  tab.finger_down(egg, 12.0, 12.0)
  tab.finger_move(css("#survival .plot"), 20.0, -40.0)
  tab.finger_up()
  expect level_of(tab, egg) == "100.0%"
}

test "the arrow keys move a point, and Shift moves it further" {
  tab = open_tab("/")
  tab.press_in("Survival, age 8, best estimate", "up")
  tab.press("shift+down")
  tab.press("right")
  expect level_of(tab, "Survival, age 9, best estimate") == "70.5%"
  expect level_of(tab, "Survival, age 9, high estimate") == "72.0%"
}

test "if no egg hatches, the species dies out" {
  tab = open_tab("/")
  for _ in 0..10 { tab.press_in(egg, "shift+down") }
  expect level_of(tab, egg) == "0.0%" and text_of(tab, "#trend") == "Dying out"
}

test "each species keeps its own changes" {
  tab = open_tab("/")
  tab.press_in(egg, "up")
  tab.click("Green")
  expect level_of(tab, egg) == "13.0%"
  tab.click("Loggerhead")
  expect level_of(tab, egg) == "45.5%"
}

test "a whole drag is one step to undo, and a click is none" {
  tab = open_tab("/")
  tab.click(egg)
  expect tab.is_disabled("Undo")
  pull(tab, "#survival", egg, 0.0, 20.0)
  tab.point_at(css("#survival .plot"), 20.0, -40.0)
  tab.pointer_up()
  tab.click("Undo")
  expect level_of(tab, egg) == "45.0%" and tab.is_disabled("Undo")
}

test "Undo in the middle of a drag takes back just that drag" {
  tab = open_tab("/")
  tab.press_in(egg, "up")
  pull(tab, "#survival", egg, 0.0, 20.0)
  tab.press("ctrl+z")
  tab.point_at(css("#survival .plot"), 20.0, -40.0)
  tab.pointer_up()
  expect level_of(tab, egg) == "45.5%"
}

test "a point's handle sits on its curve, above its age" {
  tab = open_tab("/")
  plot = tab.bounding_box(css("#breeding .plot"))
  handle = tab.bounding_box("Offspring, age 40, best estimate")
  label = tab.bounding_box(css("#breeding .across-label", text: "40"))
  expect (handle.x + handle.width / 2.0 - label.x - label.width / 2.0).abs() <= 1.5
  expect (handle.y + handle.height / 2.0 - plot.y - plot.height * 0.32).abs() <= 1.5

  // Age 40 is 39 of 53 years along from 11% to 98.5%, and 170 eggs is 32% down from 250.
  expect (tab.attribute(css("#breeding .line"), "d") else "").contains(" 75.39,32.00 ")
}

test "on a phone, a curve with a point at every age can have any one chosen and changed" {
  set_time_limit(120s)
  tab = open_touch_screen(width: 360, height: 740)
  add_population(tab, dense_entries())
  expect outlook_of(tab) == ["−3.2%", "517"] and tab.texts(css("#range dd")) == ["−3.2%", "−3.2%"]
  expect tab.texts(css(".finding"))
    == ["Insufficient on its own", "Insufficient on its own", "Halts the decline at 25%"]

  handle = "Survival, age 57, best estimate"
  tab.type("Choose a point of Survival", "Age 57")
  enter(tab, "Best % surviving", "90")
  expect level_of(tab, handle) == "90.0%"

  // A finger needn't land on the very middle of the chosen point.
  tab.finger_down(handle, 5.0, 15.0)
  tab.finger_move(css("#survival .plot"), 150.0, -40.0)
  tab.finger_up()
  expect heights(tab, "#survival .line")[56..59] == ["95.0", "100.0", "95.0"]
  expect not tab.overflows_horizontally(css("html"))
}

test "a mouse can pick each of a crowd of points, and only the selected one has arrows" {
  set_time_limit(120s)
  tab = open_tab("/")
  tab.resize(1280, 900)
  expect tab.count(css(".crowded")) == 0 and tab.count(css("select")) == 0
  open_study(tab, dense_entries().read().new_study(1))
  for age in [57, 58, 57, 56, 100, 99, 1, 2] {
    tab.click("Survival, age {age}, best estimate")
    expect tab.value("Survival point’s age") == "{age}"
    expect tab.count(css("#survival .crowded .high")) == 1
  }

  expect tab.is_disabled("Undo")
  pull(tab, "#survival", "Survival, age 57, best estimate", 0.0, -20.0)
  tab.point_at(css("#survival .plot"), 400.0, 60.0)
  tab.point_at(css("#survival .plot"), 400.0, -40.0)
  tab.pointer_up()
  expect heights(tab, "#survival .line")[56..59] == ["95.0", "100.0", "95.0"]
}

test "another tab may shorten or delete a population in the middle of a drag" {
  set_time_limit(120s)
  tab = open_tab("/")
  open_study(tab, dense_entries().read().new_study(1))
  other = open_tab("/")
  other.click("Every age")
  pull(tab, "#survival", egg, 0.0, 20.0)
  other.click("Edit")
  save_form(other, [("Table", north_beach), ("Adult age", "25"), ("Adult females today", "600")])
  tab.pointer_up()
  expect outlook_of(tab) == ["−2.7%", "347"] and tab.count(css("#survival .point")) == 5

  pull(tab, "#survival", egg, 0.0, 20.0)
  other.click("Delete")
  other.click("Delete it")
  tab.pointer_up()
  expect outlook_of(tab) == ["−3.6%", "1,930"] and tab.is_disabled("Undo")
}

// A population with a row at every `step` years, as well as at age 1.
fn evenly_spaced(step: Int, adult_age: Int, oldest: Int) -> Study {
  ages = List.filled_by(oldest / step + 1, i => i * step).filter(age => age > 1)
  rows = ages.map(age => "{age},80,{if age < adult_age { 0 } else { 100 }}")
  table = "age,survival_percent,eggs\n0,20,0\n1,70,0\n{rows.join("\n")}"
  Entries { name: "Cove", adult_age: "{adult_age}", adults_today: "600", table }.read().new_study(1)
}

test "on a phone, a finger on the middle of a point drags that one, and not the next" {
  set_time_limit(120s)
  tab = open_touch_screen(width: each(360, 375, 390), height: 900)
  open_study(tab, evenly_spaced(5, 25, 80))
  handle = "Survival, age 40, best estimate"
  box = tab.bounding_box(handle)
  tab.finger_down(handle, box.width / 2.0, box.height / 2.0)
  tab.finger_move(handle, box.width / 2.0, box.height / 2.0 + 45.0)
  tab.finger_up()
  levels = heights(tab, "#survival .line")
  expect is_about(levels[9], 60.0)
  expect levels[..9] + levels[10..] == [Text("20.0"), "70.0"] + List.filled(15, Text("80.0"))
}

test "on a phone, a tap on the middle of any point selects it" {
  set_time_limit(120s)
  study = each(evenly_spaced(5, 25, 80), evenly_spaced(1, 10, 18), evenly_spaced(5, 25, 100))
  tab = open_touch_screen(width: each(360, 375, 390), height: 900)
  open_study(tab, study)
  for point in study.curves.survival.points {
    tab.tap("Survival, {age_name(point.age)}, best estimate")
    expect tab.value("Survival point’s age") == "{point.age}"
  }

  expect tab.is_disabled("Undo")
}

// A run of points from none to a few years apart, with the steps and bands that would put one's
// circle or arrow over another's.
fn bunched(edit rng: random.Rng, first_age: Int, oldest: Int) -> Curve {
  var points: List<(Age, Level, Level, Level)> = [(1, 500, 500, 500)], age = 10, best = 500
  if first_age == 0 { points.insert(0, (0, 300, 400, 600)) }
  for _ in 0..7 {
    age += 1 + rng.below(oldest / 10)
    best = (best + rng.below(601) - 300).clamp(50, 850)
    points.push(
      (age, max(best - rng.below(3) * 130, 0), best, min(best + rng.below(3) * 130, 1000))
    )
  }

  curve_of(points + [(oldest, 500, 500, 500)])
}

// Touches the middle of the circle or the arrow itself. An arrow is at the inner end of its handle.
fn tap_mark(tab: BrowserTab, handle: Str, estimate: Estimate) {
  box = tab.bounding_box(handle)
  down = match estimate {
    :best => box.height / 2.0
    :high => box.height - 4.0
    :low => 4.0
  }

  tab.finger_down(handle, box.width / 2.0, down)
  tab.finger_up()
}

test "at any width, the middle of a circle or an arrow takes that very one, and a dot is in the list" {
  set_time_limit(120s)
  width = each(240, 320, 360, 412, 768, 1280)
  kind = each(CurveKind.all)
  var rng = random.new(width + Int(kind))
  oldest = 40 + rng.below(61)
  curve = bunched(edit rng, if kind == :survival { 0 } else { 1 }, oldest)
  tab = open_touch_screen(width: width, height: 900)
  open_study(tab, evenly_spaced(oldest, 25, oldest).with_curve(kind, curve))
  title = heading(kind).0

  // Going there and back touches each point while the one on either side of it is selected.
  indexes = List.filled_by(curve.points.size, index => index)
  for index in indexes + indexes.reversed()[1..] {
    point = curve.points[index]
    if tab.count(css("#{kind.name} .crowded:nth-child({index + 1} of .point)")) == 1 {
      tab.type("Choose a point of {title}", wording.age_heading(point.age))
    }

    for estimate in Estimate.all {
      handle = "{title}, {age_name(point.age)}, {estimate.name} estimate"
      tap_mark(tab, handle, estimate)
      expect tab.is_focused(handle) and tab.value("{title} point’s age") == "{point.age}"
    }
  }

  expect tab.is_disabled("Undo")
}
