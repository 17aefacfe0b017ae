// Helpers for the page tests that drag or touch.
import test_tabs { BrowserTab, css, open_blank_tab }
import ./helpers { effort_of, egg, nets, slider_of }

// A window of this height holds the curves and the sliders at once.
pub const tall = 2000

pub fn open_touch_screen(width: Int = 1280, height: Int = 800, browser: Str = "tab") -> BrowserTab {
  tab = open_blank_tab(browser: browser)
  tab.add_touch_screen()
  tab.resize(width, height)
  tab.visit("/")
  tab
}

// Something that's dragged: where it's pressed, and two places in `frame` that it can be taken to.
pub data Grip { name: Text, frame: Text, first: (F64, F64), second: (F64, F64) }

pub fn handle() -> Grip {
  Grip { name: egg, frame: css("#survival .plot"), first: (20.0, 40.0), second: (20.0, 10.0) }
}

pub fn slider(protection: Str = nets) -> Grip {
  name = slider_of(protection)
  Grip { name, frame: name, first: (80.0, 14.0), second: (120.0, 14.0) }
}

pub type Pointer = mouse | finger(Int)

pub fn press(tab: BrowserTab, pointer: Pointer, grip: Grip) {
  match pointer {
    :mouse => {
      tab.point_at(grip.name, 10.0, 12.0)
      tab.pointer_down()
    }
    :finger(finger) => tab.finger_down(grip.name, 10.0, 12.0, finger: finger)
  }
}

pub fn move(tab: BrowserTab, pointer: Pointer, grip: Grip, to: (F64, F64)) {
  match pointer {
    :mouse => tab.point_at(grip.frame, to.0, to.1)
    :finger(finger) => tab.finger_move(grip.frame, to.0, to.1, finger: finger)
  }
}

pub fn let_go(tab: BrowserTab, pointer: Pointer) {
  match pointer {
    :mouse => tab.pointer_up()
    :finger(finger) => tab.finger_up(finger: finger)
  }
}

// Where a protection's thumb is at this effort, in pixels from its slider's top left corner.
pub fn thumb_at(tab: BrowserTab, protection: Str, effort: Int) -> (F64, F64) {
  (track, thumb_width) = (slider_of(protection), 18.0)
  maximum = tab.attribute(track, "max")?.to_float() else panic("{track} has no maximum")
  travel = tab.bounding_box(track).width - thumb_width
  (thumb_width / 2.0 + travel * F64(effort) / maximum, 14.0)
}

// Presses the nets' slider at 0% and drags it to this effort, without letting go.
pub fn drag_nets(tab: BrowserTab, pointer: Pointer, effort: Int) {
  press(tab, pointer, slider())
  move(tab, pointer, slider(), thumb_at(tab, nets, effort))
  expect effort_of(tab, nets) == "{effort}"
}
