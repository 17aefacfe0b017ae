import test_tabs { css, open_tab, role, wait }
import ./helpers { bar_at, press_until }

with test_tabs

test "the arrow keys show each bar's tooltip, and go round at the ends" {
  set_time_limit(120s)
  chart = each("#importance", "#age-classes")
  tab = open_tab("/")
  tab.click("Kemp’s ridley")
  press_until(tab, "tab", css("{chart} .column:first-child"))
  for age in 0..=36 {
    wait(1s)
    expect tab.texts(role(:tooltip)) == [bar_at(tab, chart, age).0]
    tab.press("right")
  }

  expect tab.is_focused(css("{chart} .column:first-child"))
  tab.press("left")
  expect tab.is_focused(css("{chart} .column:last-child"))
}

test "a chart is one stop for Tab, even when its last bar goes with the species" {
  stops = css("#age-classes .column[tabindex='0']")
  tab = open_tab("/")
  tab.focus(css("#age-classes .column:last-child"))
  expect tab.count(stops) == 1 and tab.is_focused(stops)
  tab.click("Kemp’s ridley")
  expect tab.count(stops) == 1
}
