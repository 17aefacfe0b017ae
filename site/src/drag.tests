import json
import test_tabs { BrowserTab, css, open_blank_tab }
import ./helpers { effort_of, egg, enter, level_of, nests, nets, slider_of, text_of }
import ./shelf { Shelf }
import ./study { Study }

with test_tabs

// Something that's dragged: where it's pressed, and two places in `frame` that it can be taken to.
data Grip { name: Text, frame: Text, first: (F64, F64), second: (F64, F64) }

fn handle() -> Grip {
  Grip { name: egg, frame: css("#survival .plot"), first: (20.0, 40.0), second: (20.0, 10.0) }
}

fn slider(protection: Str = nets) -> Grip {
  name = slider_of(protection)
  Grip { name, frame: name, first: (80.0, 14.0), second: (120.0, 14.0) }
}

type Pointer = mouse | finger(Int)

fn press(tab: BrowserTab, pointer: Pointer, grip: Grip) {
  match pointer {
    :mouse => {
      tab.point_at(grip.name, 10.0, 12.0)
      tab.pointer_down()
    }
    :finger(finger) => tab.finger_down(grip.name, 10.0, 12.0, finger: finger)
  }
}

fn move(tab: BrowserTab, pointer: Pointer, grip: Grip, to: (F64, F64)) {
  match pointer {
    :mouse => tab.point_at(grip.frame, to.0, to.1)
    :finger(finger) => tab.finger_move(grip.frame, to.0, to.1, finger: finger)
  }
}

fn let_go(tab: BrowserTab, pointer: Pointer) {
  match pointer {
    :mouse => tab.pointer_up()
    :finger(finger) => tab.finger_up(finger: finger)
  }
}

// The window is tall enough for the curves and the sliders at once.
fn open_page() -> BrowserTab {
  tab = open_blank_tab()
  tab.add_touch_screen()
  tab.resize(1280, 2000)
  tab.visit("/")
  tab
}

// All that the page shows, with what it has saved.
fn state_of(tab: BrowserTab) -> (Text, Text?) {
  (tab.screen(), tab.stored(:local, "turtle-studies"))
}

type Way = escape | escape_at_once | undo | other_tab

test "whatever is dragged, and however it's abandoned, the rest of that drag changes nothing" {
  set_time_limit(120s)
  (grip, pointer) = (each(handle(), slider()), each(Pointer.mouse, Pointer.finger(1)))
  tab = open_page()
  enter(tab, "Adult females today", "1234")
  var before = state_of(tab)
  for way in Way.all {
    press(tab, pointer, grip)
    if way != :escape_at_once {
      move(tab, pointer, grip, grip.first)
      expect text_of(tab, "#rate") != "−3.6%"
    }

    match way {
      :escape | :escape_at_once => tab.press("escape")
      :undo => tab.press("ctrl+z")
      :other_tab => {
        loggerheads = Study { ..Study(:loggerhead), adults_today: 1234 }
        before.1 = json.encode(Shelf { studies: [loggerheads, Study(:green)] })
        tab.store(:local, "turtle-studies", before.1)
      }
    }

    // After another tab's save, Stet leaves a thumb that's held where it is until the pointer
    // moves.
    if way != :other_tab { expect state_of(tab) == before }
    move(tab, pointer, grip, grip.second)
    expect state_of(tab) == before
    let_go(tab, pointer)
    expect state_of(tab) == before
  }

  // The next drag works.
  press(tab, pointer, grip)
  move(tab, pointer, grip, grip.first)
  let_go(tab, pointer)
  tab.reload()
  expect text_of(tab, "#rate") != "−3.6%"
}

test "a touch that's interrupted changes nothing" {
  (tab, grip) = (open_page(), each(handle(), slider()))
  before = state_of(tab)
  press(tab, :finger(1), grip)
  move(tab, :finger(1), grip, grip.first)
  expect state_of(tab) != before
  tab.cancel_touch()
  expect state_of(tab) == before
}

test "an abandoned drag doesn't come back to life, or end, with another pointer's" {
  set_time_limit(120s)
  (first, second) = each((handle(), slider()), (slider(), handle()), (slider(), slider(nests)))
  tab = open_page()
  before = state_of(tab)
  press(tab, :mouse, first)
  move(tab, :mouse, first, first.first)
  tab.press("escape")
  press(tab, :finger(1), second)
  move(tab, :finger(1), second, second.first)
  dragging = state_of(tab)
  expect dragging != before

  move(tab, :mouse, first, first.second)
  let_go(tab, :mouse)
  expect state_of(tab) == dragging
  tab.cancel_touch()
  expect state_of(tab) == before
}

test "a slider's whole drag is one step to undo, wherever it's let go" {
  (tab, pointer) = (open_page(), each(Pointer.mouse, Pointer.finger(1)))
  press(tab, pointer, slider())
  for to in [(80.0, 14.0), (120.0, 14.0), (600.0, 60.0)] { move(tab, pointer, slider(), to) }
  let_go(tab, pointer)
  tab.press_in(slider().name, "left")
  tab.click("Undo")
  expect effort_of(tab, nets) == "90"
  tab.click("Undo")
  expect effort_of(tab, nets) == "0" and tab.is_disabled("Undo")
}

test "a number that's still being typed and a slider's drag are both kept" {
  (tab, pointer) = (open_page(), each(Pointer.mouse, Pointer.finger(1)))
  tab.type("Adult females today", "1234")
  press(tab, pointer, slider())
  for to in [(80.0, 14.0), (600.0, 14.0)] { move(tab, pointer, slider(), to) }
  let_go(tab, pointer)
  tab.focus("Copy link")
  tab.reload()
  expect tab.value("Adult females today") == "1234" and effort_of(tab, nets) == "90"
}

// Slides the nets from 0% to 61% with a finger. The thumb is 18 pixels wide.
fn slide_nets_by_finger(tab: BrowserTab) {
  travel = tab.bounding_box(slider().name).width - 18.0
  press(tab, :finger(1), slider())
  move(tab, :finger(1), slider(), (9.0 + travel * 61.0 / 90.0, 14.0))
  let_go(tab, :finger(1))
  expect effort_of(tab, nets) == "61"
}

test "a typed survival is entered before a finger slides a protection, as a step of its own" {
  tab = open_page()
  tab.type("Best % surviving", "20")
  slide_nets_by_finger(tab)
  expect text_of(tab, "#trend") == "Declining" and text_of(tab, "#rate") == "−2.0%"
  expect text_of(tab, "#protection-1 .finding") == "Halts the decline at 87%"
  tab.tap("Undo")
  expect effort_of(tab, nets) == "0" and text_of(tab, "#rate") == "−6.1%"
  tab.tap("Undo")
  expect tab.value("Best % surviving") == "45.0" and text_of(tab, "#rate") == "−3.6%"
  expect tab.is_disabled("Undo")
}

test "a typed number of adults is entered before a finger slides a protection" {
  tab = open_page()
  tab.type("Adult females today", "8000")
  slide_nets_by_finger(tab)
  expect text_of(tab, "#readout .protected strong") == "10,300"
}

fn timeline() -> Grip {
  name = "Years from today"
  Grip { name, frame: name, first: (80.0, 8.0), second: (120.0, 8.0) }
}

test "whatever is typed and whatever a finger then moves, it's as if Enter had been pressed first" {
  set_time_limit(120s)
  (field, text) = each(
    ("High % surviving", "60"),
    ("Offspring point’s age", "39"),
    ("Best number of eggs", "47"),
    ("Adult females today", "8000"),
  )
  grip = each(handle(), slider(), timeline())
  var stories = List<List<Text?>>()
  for presses_enter in [true, false] {
    tab = open_blank_tab(browser: "{presses_enter}")
    tab.add_touch_screen()
    tab.resize(360, 2000)
    tab.visit("/")
    tab.type(field, text)
    if presses_enter { tab.press("enter") }

    // What's shown and saved in the drag, at its end, and after each step back.
    var story = List<Text?>()
    press(tab, :finger(1), grip)
    move(tab, :finger(1), grip, grip.first)
    story.append(figures_of(tab))
    let_go(tab, :finger(1))
    story.append(figures_of(tab))
    while tab.is_enabled("Undo") {
      tab.click("Undo")
      story.append(figures_of(tab))
    }

    stories.push(story)
  }

  expect stories[1] == stories[0]
}

fn figures_of(tab: BrowserTab) -> List<Text?> {
  [text_of(tab, ".verdict"), text_of(tab, "#readout"), tab.stored(:local, "turtle-studies")]
}

test "a tap on a slider's track enters a typed number first, and a refused one changes nothing" {
  (typed, entered) = each(("20", "20.0"), ("lots", "45.0"))
  tab = open_page()
  tab.type("Best % surviving", typed)
  tab.tap(slider().name)
  expect effort_of(tab, nets) == "45"
  tab.tap("Undo")
  expect effort_of(tab, nets) == "0"
  expect level_of(tab, handle().name) == "{entered}%"
}
