import test_tabs { BrowserTab, css, open_blank_tab, open_tab, role }
import ./helpers { egg, enter, level_of, nests, save_form, text_of }

with test_tabs

const adults = "Adult females today"
const percentage = "Enter a percentage from 0 to 100, with one decimal place at most."
const eggs = "Enter a whole number of eggs from 0 to 1,000."
const age = "Enter a whole number from 2 to 53. A point stops short of its neighbors."

fn notices(tab: BrowserTab) -> List<Text> { tab.texts(css("#notices")) }

test "every field on the page says what it accepts, and a refusal changes nothing" {
  set_time_limit(120s)
  fields = [
    (adults, "0", "Enter a whole number from 1 to 10,000,000."),
    ("Survival point’s age", "8.5", age),
    ("Low % surviving", "-1", percentage),
    ("Best % surviving", "9.55", percentage),
    ("High % surviving", "100.1", percentage),
    ("Offspring point’s age", "30.5", age),
    ("Low number of eggs", "-1", eggs),
    ("Best number of eggs", "9.5", eggs),
    ("High number of eggs", "1001", eggs),
  ]

  tab = open_tab("/")
  expect tab.count(css("input[inputmode]")) == fields.size
  tab.focus("Survival, age 8, best estimate")
  for (field, wrong, message) in fields {
    before = tab.value(field)
    enter(tab, field, wrong)
    expect notices(tab) == ["{field}: {message} Dismiss"]
    tab.click("Dismiss")

    // Leaving the field enters it too.
    tab.type(field, "lots")
    tab.focus("Copy link")
    expect notices(tab) == ["{field}: {message} Dismiss"]
    expect tab.value(field) == before and tab.count(css("input:invalid")) == 0
    expect tab.is_disabled("Undo")
    tab.click("Dismiss")
  }
}

test "a refusal is explained when a handle is clicked next" {
  tab = open_tab("/")
  tab.type("Best % surviving", "9.55")
  tab.click("Survival, egg, high estimate")
  expect notices(tab) == ["Best % surviving: {percentage} Dismiss"]
}

test "a refused entry can be put right" {
  tab = open_tab("/")
  enter(tab, adults, "10,000,001")
  expect tab.count(css("input:invalid")) == 1 and notices(tab).size == 1
  enter(tab, adults, "10,000,000")
  expect tab.count(css("input:invalid")) == 0 and notices(tab).is_empty()
  tab.reload()
  expect tab.value(adults) == "10000000"
}

test "a number is still read in the person's own language" {
  tab = open_blank_tab()
  tab.set_language("de")
  tab.visit("/")
  enter(tab, "Best % surviving", "47,5")
  expect level_of(tab, egg) == "47.5%"
  enter(tab, adults, "1.234")
  expect notices(tab)[0].contains("That could be two numbers.")
}

test "a protection's maximum says what it accepts, and can be put right" {
  tab = open_tab("/")
  tab.click("Edit {nests}")
  expect text_of(tab, "dialog label small").ends_with("It’s a whole number from 0 to 100.")
  for maximum in ["101", "100"] { save_form(tab, [("Maximum", maximum)]) }

  expect tab.count(role(:dialog)) == 0
    and text_of(tab, "#protection-0 .caption small") == "at most 100%"
}
