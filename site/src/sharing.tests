import test_tabs { open_tab }
import ./helpers { level_of }

with test_tabs

const egg = "Survival, egg, best estimate"
const nets = "Deaths prevented by Keep adults out of nets"

// A link to green turtles with an egg survival of 13.5%, and a plan.
fn shared_link() -> Text {
  tab = open_tab("/", browser: "sender")
  tab.click("Green")
  tab.press_in(egg, "up")
  tab.type(nets, "30")
  helpers.copy_link(tab)
}

test "a link opens the same species, curves and plan elsewhere" {
  tab = open_tab(shared_link())
  expect tab.attribute("Green", "aria-pressed") == "true"
  expect level_of(tab, egg) == "13.5%" and tab.value(nets) == "30"
}

test "a reload doesn't bring the link's study back over later changes" {
  tab = open_tab(shared_link())
  tab.press_in(egg, "up")
  tab.reload()
  expect tab.address() == "/" and level_of(tab, egg) == "14.0%"
}

test "a link asks before it replaces someone's own changes" {
  (answer, expected) = each(("Open it", "13.5%"), ("Keep mine", "12.5%"))
  link = shared_link()
  tab = open_tab("/")
  tab.click("Green")
  tab.press_in(egg, "down")
  tab.visit(link)
  tab.click(answer)
  expect level_of(tab, egg) == expected
}

test "a link that's been cut short says so, and changes nothing" {
  tab = open_tab(shared_link().first_bytes(400))
  expect tab.is_visible("That link is damaged, so its study couldn’t be opened.")
  expect level_of(tab, egg) == "45.0%"
}
