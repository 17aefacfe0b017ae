import test_tabs { css, open_tab }
import ./helpers {
  add_population, copy_link, effort_of, egg, enter, level_of, messages, nets, north_entries,
  open_name, open_north_beach, outlook_of, population_names, save_form, slide, store_beaches,
  text_of,
}

with test_tabs

// A link to green turtles with an egg survival of 13.5%, and a plan.
fn shared_link() -> Text {
  tab = open_tab("/", browser: "sender")
  tab.click("Green")
  tab.press_in(egg, "up")
  slide(tab, nets, 30)
  copy_link(tab)
}

test "a link opens the same species, curves and plan elsewhere" {
  tab = open_tab(shared_link())
  expect tab.attribute("Green", "aria-pressed") == "true"
  expect level_of(tab, egg) == "13.5%" and effort_of(tab, nets) == "30"
}

test "a reload doesn't bring the link's study back over later changes" {
  tab = open_tab(shared_link())
  tab.press_in(egg, "up")
  tab.reload()
  expect tab.address() == "/" and level_of(tab, egg) == "14.0%"
}

test "a link asks before it replaces someone's own changes" {
  (answer, expected) = each(("Open it", "13.5%"), ("Keep mine", "12.5%"))
  link = shared_link()
  tab = open_tab("/")
  tab.click("Green")
  tab.press_in(egg, "down")
  tab.visit(link)
  tab.click(answer)
  expect level_of(tab, egg) == expected
}

test "Escape declines the question about a link, and the one about deleting" {
  sender = open_tab("/", browser: "sender")
  slide(sender, nets, 60)
  tab = open_tab("/")
  slide(tab, nets, 30)
  tab.visit(copy_link(sender))
  expect tab.texts(css("dialog h2")) == ["Open the shared study?"]
  tab.press("escape")
  expect tab.count(css("dialog")) == 0 and text_of(tab, "#rate") == "−1.8%"
  tab.reload()
  expect tab.count(css("dialog")) == 0 and text_of(tab, "#rate") == "−1.8%"

  tab.click("New population")
  save_form(tab, [("Name", "Cove")])
  tab.click("Delete")
  expect tab.texts(css("dialog h2")) == ["Delete “Cove”?"]
  tab.press("escape")
  expect tab.count(css("dialog")) == 0 and open_name(tab) == "Cove"
}

test "a link that's been cut short says so, and changes nothing" {
  tab = open_tab(shared_link().first_bytes(400))
  expect tab.is_visible("That link is damaged, so its study couldn’t be opened.")
  expect level_of(tab, egg) == "45.0%"
}

// A link to North beach, whose egg survival was lowered after its ages had been settled.
fn population_link() -> Text {
  tab = open_tab("/", browser: "sender")
  add_population(tab, north_entries())
  enter(tab, "Best % surviving", "10")
  copy_link(tab)
}

test "a link adds its whole population, once" {
  link = population_link()
  tab = open_tab(link)
  expect open_name(tab) == "North beach" and outlook_of(tab) == ["−4.6%", "347"]
  tab.click("Green")
  tab.visit(link)
  expect population_names(tab) == ["North beach"] and open_name(tab) == "North beach"
  expect tab.count(css("dialog")) == 0 and tab.is_disabled("Undo")
}

test "a link asks before it replaces a different population of its name" {
  (answer, rate) = each(("Open it", "−4.6%"), ("Keep mine", "−2.7%"))
  link = population_link()
  tab = open_tab(link)
  enter(tab, "Best % surviving", "20")
  tab.visit(link)
  expect tab.is_visible("It will replace your own “North beach”, which is different.")
  tab.click(answer)
  expect population_names(tab) == ["North beach"] and outlook_of(tab) == [rate, "347"]
}

test "a link goes by the name, ignoring case, and what it replaces can be brought back" {
  link = population_link()
  tab = open_north_beach()
  tab.click("Edit")
  save_form(tab, [("Name", "NORTH BEACH")])
  tab.visit(link)
  tab.click("Open it")
  expect population_names(tab) == ["North beach"]
  tab.click("Undo")
  expect population_names(tab) == ["NORTH BEACH"] and outlook_of(tab) == ["−2.7%", "347"]
}

test "a link to a population that has since been renamed adds another" {
  tab = open_north_beach()
  link = copy_link(tab)
  tab.click("Edit")
  save_form(tab, [("Name", "Cove")])
  tab.visit(link)
  enter(tab, "Best % surviving", "10")
  tab.click("Cove")
  expect population_names(tab) == ["Cove", "North beach"] and outlook_of(tab) == ["−2.7%", "347"]
}

test "a link says when there's no room, and all twelve are kept" {
  link = population_link()
  tab = open_tab("/")
  store_beaches(tab, 12)
  saved = tab.stored(:local, "turtle-studies")
  tab.visit(link)
  expect messages(tab)
    == ["There’s no room for “North beach”. You can keep 12 populations, so delete one first."]
  expect tab.stored(:local, "turtle-studies") == saved and population_names(tab).size == 12
}
