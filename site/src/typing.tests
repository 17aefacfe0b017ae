import test_tabs { BrowserTab, css }
import ./gestures {
  Grip, Pointer, drag_nets, handle, let_go, move, open_touch_screen, press, slider, tall,
}
import ./helpers { effort_of, egg, level_of, nets, text_of }

with test_tabs

test "a typed number stays with its own point when a finger taps another" {
  tab = open_touch_screen()
  tab.tap("Offspring, age 21, best estimate")
  tab.type("Best number of eggs", "47")
  tab.tap("Offspring, age 1, best estimate")
  expect level_of(tab, "Offspring, age 1, best estimate") == "0 eggs"
  expect level_of(tab, "Offspring, age 21, best estimate") == "47 eggs"
}

type Gesture = click | tap | finger_drag

fn make_gesture(tab: BrowserTab, gesture: Gesture, target: Str) {
  match gesture {
    :click => tab.click(target)
    :tap => tab.tap(target)
    :finger_drag => {
      tab.finger_down(target, 15.0, 15.0)
      tab.finger_move(css("#breeding .plot"), 300.0, -200.0)
      tab.finger_up()
    }
  }
}

fn drawn_eggs(tab: BrowserTab) -> List<Text?> {
  [".line", ".band"].map(path => tab.attribute(css("#breeding {path}"), "d"))
}

test "going straight from a field to any handle is the same as pressing Enter first" {
  set_time_limit(120s)
  (field, text) = each(("Best number of eggs", "47"), ("Offspring point’s age", "12"))
  target = each("Offspring, age 1, best estimate", "Offspring, age 40, high estimate")
  gesture = each(Gesture.all)
  tab = open_touch_screen()
  var outcomes = List<List<Text?>>()
  for presses_enter in [true, false] {
    tab.tap("Offspring, age 21, best estimate")
    tab.type(field, text)
    if presses_enter { tab.press("enter") }
    make_gesture(tab, gesture, target)
    tab.focus("Copy link")
    outcomes.push(drawn_eggs(tab))
    tab.click("Reset")
  }

  expect outcomes[1] == outcomes[0]
}

test "a number that's still being typed and a slider's drag are both kept" {
  (tab, pointer) = (open_touch_screen(height: tall), each(Pointer.mouse, Pointer.finger(1)))
  tab.type("Adult females today", "1234")
  press(tab, pointer, slider())
  for to in [(80.0, 14.0), (600.0, 14.0)] { move(tab, pointer, slider(), to) }
  let_go(tab, pointer)
  tab.focus("Copy link")
  tab.reload()
  expect tab.value("Adult females today") == "1234" and effort_of(tab, nets) == "90"
}

test "a typed survival is entered before a finger slides a protection, as a step of its own" {
  tab = open_touch_screen(height: tall)
  tab.type("Best % surviving", "20")
  drag_nets(tab, :finger(1), 61)
  let_go(tab, :finger(1))
  expect effort_of(tab, nets) == "61"
  expect text_of(tab, "#trend") == "Declining" and text_of(tab, "#rate") == "−2.0%"
  expect text_of(tab, "#protection-1 .finding") == "Halts the decline at 87%"
  tab.tap("Undo")
  expect effort_of(tab, nets) == "0" and text_of(tab, "#rate") == "−6.1%"
  tab.tap("Undo")
  expect tab.value("Best % surviving") == "45.0" and text_of(tab, "#rate") == "−3.6%"
  expect tab.is_disabled("Undo")
}

test "a typed number of adults is entered before a finger slides a protection" {
  tab = open_touch_screen(height: tall)
  tab.type("Adult females today", "8000")
  drag_nets(tab, :finger(1), 61)
  let_go(tab, :finger(1))
  expect effort_of(tab, nets) == "61"
  expect text_of(tab, "#readout .protected strong") == "10,300"
}

fn timeline() -> Grip {
  name = "Years from today"
  Grip { name, frame: name, first: (80.0, 8.0), second: (120.0, 8.0) }
}

test "whatever is typed and whatever a finger then moves, it's as if Enter had been pressed first" {
  set_time_limit(120s)
  (field, text) = each(
    ("High % surviving", "60"),
    ("Offspring point’s age", "39"),
    ("Best number of eggs", "47"),
    ("Adult females today", "8000"),
  )
  grip = each(handle(), slider(), timeline())
  var stories = List<List<Text?>>()
  for presses_enter in [true, false] {
    tab = open_touch_screen(width: 360, height: tall, browser: "{presses_enter}")
    tab.type(field, text)
    if presses_enter { tab.press("enter") }

    // What's shown and saved in the drag, at its end, and after each step back.
    var story = List<Text?>()
    press(tab, :finger(1), grip)
    move(tab, :finger(1), grip, grip.first)
    story.append(figures_of(tab))
    let_go(tab, :finger(1))
    story.append(figures_of(tab))
    while tab.is_enabled("Undo") {
      tab.click("Undo")
      story.append(figures_of(tab))
    }

    stories.push(story)
  }

  expect stories[1] == stories[0]
}

fn figures_of(tab: BrowserTab) -> List<Text?> {
  [text_of(tab, ".verdict"), text_of(tab, "#readout"), tab.stored(:local, "turtle-studies")]
}

test "a tap on a slider's track enters a typed number first, and a refused one changes nothing" {
  (typed, entered) = each(("20", "20.0"), ("lots", "45.0"))
  tab = open_touch_screen(height: tall)
  tab.type("Best % surviving", typed)
  tab.tap(slider().name)
  expect effort_of(tab, nets) == "45"
  tab.tap("Undo")
  expect effort_of(tab, nets) == "0"
  expect level_of(tab, egg) == "{entered}%"
}
