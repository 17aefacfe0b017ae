import json
import test_tabs { BrowserTab }
import ./gestures { Pointer, handle, let_go, move, open_touch_screen, press, slider, tall }
import ./helpers { effort_of, enter, nests, nets, text_of }
import ./shelf { Shelf }
import ./study { Study }

with test_tabs

// All that the page shows, with what it has saved.
fn state_of(tab: BrowserTab) -> (Text, Text?) {
  (tab.screen(), tab.stored(:local, "turtle-studies"))
}

type Way = escape | escape_at_once | undo | other_tab

test "whatever is dragged, and however it's abandoned, the rest of that drag changes nothing" {
  set_time_limit(120s)
  (grip, pointer) = (each(handle(), slider()), each(Pointer.mouse, Pointer.finger(1)))
  tab = open_touch_screen(height: tall)
  enter(tab, "Adult females today", "1234")
  var before = state_of(tab)
  for way in Way.all {
    press(tab, pointer, grip)
    if way != :escape_at_once {
      move(tab, pointer, grip, grip.first)
      expect text_of(tab, "#rate") != "−3.6%"
    }

    match way {
      :escape | :escape_at_once => tab.press("escape")
      :undo => tab.press("ctrl+z")
      :other_tab => {
        loggerheads = Study(:loggerhead).with_adults(1234)
        before.1 = json.encode(Shelf { studies: [loggerheads, Study(:green)] })
        tab.store(:local, "turtle-studies", before.1)
      }
    }

    // After another tab's save, Stet leaves a thumb that's held where it is until the pointer
    // moves.
    if way != :other_tab { expect state_of(tab) == before }
    move(tab, pointer, grip, grip.second)
    expect state_of(tab) == before
    let_go(tab, pointer)
    expect state_of(tab) == before
  }

  // The next drag works.
  press(tab, pointer, grip)
  move(tab, pointer, grip, grip.first)
  let_go(tab, pointer)
  tab.reload()
  expect text_of(tab, "#rate") != "−3.6%"
}

test "a touch that's interrupted changes nothing" {
  (tab, grip) = (open_touch_screen(height: tall), each(handle(), slider()))
  before = state_of(tab)
  press(tab, :finger(1), grip)
  move(tab, :finger(1), grip, grip.first)
  expect state_of(tab) != before
  tab.cancel_touch()
  expect state_of(tab) == before
}

test "an abandoned drag doesn't come back to life, or end, with another pointer's" {
  set_time_limit(120s)
  (first, second) = each((handle(), slider()), (slider(), handle()), (slider(), slider(nests)))
  tab = open_touch_screen(height: tall)
  before = state_of(tab)
  press(tab, :mouse, first)
  move(tab, :mouse, first, first.first)
  tab.press("escape")
  press(tab, :finger(1), second)
  move(tab, :finger(1), second, second.first)
  dragging = state_of(tab)
  expect dragging != before

  move(tab, :mouse, first, first.second)
  let_go(tab, :mouse)
  expect state_of(tab) == dragging
  tab.cancel_touch()
  expect state_of(tab) == before
}

test "a slider's whole drag is one step to undo, wherever it's let go" {
  (tab, pointer) = (open_touch_screen(height: tall), each(Pointer.mouse, Pointer.finger(1)))
  press(tab, pointer, slider())
  for to in [(80.0, 14.0), (120.0, 14.0), (600.0, 60.0)] { move(tab, pointer, slider(), to) }
  let_go(tab, pointer)
  tab.press_in(slider().name, "left")
  tab.click("Undo")
  expect effort_of(tab, nets) == "90"
  tab.click("Undo")
  expect effort_of(tab, nets) == "0" and tab.is_disabled("Undo")
}
