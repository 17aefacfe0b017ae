import test_tabs { css, open_tab, role }
import ./helpers {
  add_population, enter, north_entries, open_name, open_north_beach, outlook_of, population_names,
  save_form, text_of,
}
import ./details { Entries }

with test_tabs

test "Delete takes the place of Reset, and asks first" {
  tab = open_tab("/")
  expect tab.is_visible("Reset") and not tab.is_visible("Delete") and not tab.is_visible("Edit")
  add_population(tab, north_entries())
  expect not tab.is_visible("Reset")
  tab.click("Delete")
  expect text_of(tab, "dialog h2") == "Delete “North beach”?"
  tab.click("Keep it")
  expect open_name(tab) == "North beach"
}

test "every tab that shows a deleted population goes to the loggerheads, and it doesn't come back" {
  (first, second, third) = (open_north_beach(), open_tab("/"), open_tab("/"))
  add_population(third, Entries { ..north_entries(), name: "Cove" })
  second.click("Green")
  second.click("North beach")
  enter(second, "Best % surviving", "10")
  second.click("Delete")
  first.click("Delete")
  first.click("Delete it")
  for tab in [first, second] {
    expect open_name(tab) == "Loggerhead" and outlook_of(tab) == ["−3.6%", "1,930"]
    expect tab.is_disabled("Undo") and tab.count(css("dialog")) == 0
    tab.reload()
    expect open_name(tab) == "Loggerhead" and population_names(tab) == ["Cove"]
  }

  // A new population of the same name is another one.
  expect open_name(third) == "Cove"
  add_population(third, north_entries())
  expect open_name(first) == "Loggerhead"
}

test "an open form can't bring back a population that another tab has deleted" {
  (first, second) = (open_north_beach(), open_tab("/"))
  first.click("Edit")
  second.click("North beach")
  second.click("Delete")
  second.click("Delete it")
  save_form(first, [("Name", "Cove")])
  expect text_of(first, "#refusal") == "Another tab has deleted this population."
  expect first.value("Name") == "Cove" and population_names(second).is_empty()
}
