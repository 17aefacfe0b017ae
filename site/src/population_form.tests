import test_tabs { BrowserTab, css, open_tab, role }
import ./helpers {
  add_population, effort_of, egg, eggs_today, enter, form_field, level_of, messages, nests,
  north_beach, north_entries, open_name, open_north_beach, outlook_of, population_names, propose,
  remove_protection, save_form, slide, slider_of, store_beaches, text_of,
}

with test_tabs

fn point_ages(tab: BrowserTab, chart: Str) -> List<Text> {
  List.filled_by(tab.count(css("{chart} .point")), i => {
    label = tab.attribute(css("{chart} .point:nth-child({i + 1} of .point) .best"), "aria-label")
    Text((label else panic("a handle has no label")).split(',').list()[1].trim())
  })
}

fn reversed_with_tabs(table: Str) -> Text {
  table.lines().map(line => line.split(',').list().reversed().join("\t")).join("\n")
}

test "North beach has its own answers, and the loggerheads keep theirs" {
  table = each(Text(north_beach), reversed_with_tabs(north_beach.replace("0,20,", "0,20%,")))
  tab = open_tab("/")
  add_population(tab, Entries { ..north_entries(), table })
  expect open_name(tab) == "North beach" and tab.count(role(:dialog)) == 0
  expect text_of(tab, "#rate") == "−2.7%" and tab.texts(css("#range dd")) == ["−6.0%", "+0.4%"]
  expect text_of(tab, "#readout") == "347 in 20 years, or 218 to 547 on the low and high estimates"
  expect eggs_today(tab) == "30,000"
  expect text_of(tab, "#mix") == "Today’s ages are settled from the present curves."
  expect point_ages(tab, "#survival") == ["egg", "age 1", "age 10", "age 25", "age 80"]
  expect point_ages(tab, "#breeding") == ["age 1", "age 24", "age 25", "age 80"]
  expect tab.texts(css("#protections li h3 small"))
    == ["eggs and hatchlings", "ages 25–80", "ages 1–24"]
  expect tab.texts(css(".finding"))
    == ["Halts the decline at 38%", "Insufficient on its own", "Halts the decline at 16%"]

  tab.reload()
  expect open_name(tab) == "North beach" and outlook_of(tab) == ["−2.7%", "347"]
  tab.click("Loggerhead")
  expect outlook_of(tab) == ["−3.6%", "1,930"]
}

test "all but the name start from the open study" {
  tab = open_north_beach()
  tab.click("New population")
  expect ["Name", "Adult age", "Adult females today", "Table"].map(it => tab.value(form_field(it)))
    == ["", "25", "600", north_beach]
  save_form(tab, [("Name", "South beach")])
  expect population_names(tab) == ["North beach", "South beach"] and open_name(tab) == "South beach"
  expect outlook_of(tab) == ["−2.7%", "347"]

  tab.click("Loggerhead")
  tab.click("New population")
  save_form(tab, [("Name", "Our loggerheads")])
  expect outlook_of(tab) == ["−3.6%", "1,930"] and eggs_today(tab) == "201,000"
}

test "a name that's taken is refused, and Cancel adds nothing" {
  tab = open_north_beach()
  tab.click("New population")
  save_form(tab, [("Name", " NORTH beach")])
  expect text_of(tab, "dialog .alert") == "Another population is called “North beach”."
  expect tab.value("Name") == " NORTH beach"
  tab.click("Cancel")
  expect population_names(tab) == ["North beach"]
}

test "there may be twelve, even if another tab adds the twelfth while the form is open" {
  tab = open_tab("/")
  store_beaches(tab, 11)
  tab.click("New population")
  other = open_tab("/")
  add_population(other, north_entries())
  expect other.is_disabled("New population") and other.is_visible("You can keep up to 12.")
  save_form(tab, [("Name", "Cove")])
  expect text_of(tab, "dialog .alert").starts_with("There’s no room for “Cove”.")
  expect population_names(other).size == 12
}

test "a population's download bears its name, and nothing calls its numbers made up" {
  tab = open_north_beach()
  tab.click("How the model works")
  words = ["made up", "illustrative", "field data"]
  expect not words.any(word => tab.screen().contains(word))
  tab.click("The life table")
  tab.click("Download CSV")
  expect tab.downloads()[0].name == "North beach-life-table.csv"
  expect tab.downloads()[0].text().lines().size == 82

  tab.click("Green")
  tab.click("How the model works")
  expect words.all(word => tab.screen().contains(word))
}

test "two tabs can each add a population, and keep each other's changes to one" {
  (first, second) = (open_north_beach(), open_tab("/"))
  add_population(second, Entries { ..north_entries(), name: "Cove" })
  expect population_names(first) == ["North beach", "Cove"] and open_name(first) == "North beach"

  first.press_in(egg, "up")
  second.click("North beach")
  slide(second, nests, 30)
  expect second.value("Best % surviving") == "20.5"
  expect effort_of(first, nests) == "30" and first.is_disabled("Undo")
}

fn edit_population(tab: BrowserTab, fields: [(Str, Str)]) {
  tab.click("Edit")
  save_form(tab, fields)
}

test "renaming leaves today's ages, and an untouched form leaves even Redo" {
  tab = open_north_beach()
  enter(tab, "Best % surviving", "10")
  expect outlook_of(tab) == ["−4.6%", "347"]
  edit_population(tab, [("Name", "North cove")])
  expect open_name(tab) == "North cove" and outlook_of(tab) == ["−4.6%", "347"]
  tab.click("Settle today’s ages")
  expect outlook_of(tab) == ["−4.6%", "234"]
  tab.click("Undo")
  expect outlook_of(tab) == ["−4.6%", "347"]
  edit_population(tab, [])
  tab.click("Redo")
  expect outlook_of(tab) == ["−4.6%", "234"]
}

test "a table that's only respelled doesn't settle today's ages, and one that's changed does" {
  tab = open_north_beach()
  enter(tab, "Best % surviving", "10")
  tab.click("Edit")
  table = tab.value("Table")
  expect table == north_beach.replace("0,20,15,25", "0,10,,25")
  save_form(tab, [("Table", reversed_with_tabs(table.replace("0,10,,", "0,10.0%,10,")))])
  expect outlook_of(tab) == ["−4.6%", "347"]
  edit_population(tab, [("Table", table.replace("0,10,,", "0,10,9,"))])
  expect outlook_of(tab) == ["−4.6%", "234"]
}

test "a refused edit says what's wrong, keeps the form as typed, and changes nothing" {
  set_time_limit(120s)
  edits: List<(Text, Text, Text)> = [
    ("Table", north_beach.replace("10,80,", "10,80.25,"), "Line 4, survival_percent:"),
    ("Table", north_beach.replace("10,80,78", "10,80,81"), "Line 4, survival_low:"),
    ("Table", north_beach.replace("24,", "10,"), "Line 5, age:"),
    ("Table", north_beach.replace("\n80,", "\n101,"), "Line 7, age:"),
    ("Table", north_beach.replace("survival_low", "survival_lo"), "“survival_lo”"),
    ("Table", north_beach.replace("1,70,,,0,,\n", ""), "needs a row for age 1"),
    ("Table", north_beach.replace("100,80,120", "0,0,0"), "no hatchling lives to lay"),
    ("Adult age", "81", "from 2 to the oldest age, 80"),
    ("Name", " green ", "“Green” is a species’ name"),
  ]

  tab = open_north_beach()
  saved = tab.stored(:local, "turtle-studies")
  for (field, text, reason) in edits {
    edit_population(tab, [(field, text)])
    expect text_of(tab, "#refusal").contains(reason) and tab.value(field) == text
    tab.click("Cancel")
    expect tab.stored(:local, "turtle-studies") == saved and tab.is_disabled("Undo")
  }
}

test "a shorter life is refused while a protection starts past it, and is one step to undo" {
  shorter = north_beach.replace("\n80,", "\n40,")
  tab = open_north_beach()
  propose(tab, "Boats", fields: [("Youngest age", "50"), ("Oldest age", "60")])
  edit_population(tab, [("Table", shorter)])
  expect text_of(tab, "#refusal").starts_with("“Boats” starts at age 50")
  tab.click("Cancel")

  remove_protection(tab, "Boats")
  edit_population(tab, [("Table", shorter)])
  expect outlook_of(tab) == ["−3.4%", "300"]
    and text_of(tab, "#protection-1 h3 small") == "ages 25–40"
  tab.click("Undo")
  expect outlook_of(tab) == ["−2.7%", "347"]
    and text_of(tab, "#protection-1 h3 small") == "ages 25–80"
}

test "an open form doesn't take back what another tab saves meanwhile" {
  is_renamed = each(false, true)
  (first, second) = (open_north_beach(), open_tab("/"))
  first.click("Edit")
  second.click("North beach")
  enter(second, "Best % surviving", "10")
  enter(second, "Adult females today", "1200")
  if is_renamed { first.type("Name", "North cove") }
  first.click("Save")
  expect open_name(second) == (if is_renamed { "North cove" } else { "North beach" })
  expect outlook_of(first) == ["−4.6%", "694"] and outlook_of(second) == ["−4.6%", "694"]
}

test "a changed table is refused once another tab has changed the curves, until it's reopened" {
  (first, second) = (open_tab("/"), open_tab("/"))
  first.click("New population")
  save_form(first, [("Name", "Cove")])
  second.click("Cove")
  first.click("Edit")
  enter(second, "Best % surviving", "30")
  table = first.value("Table").replace("27,,,,140,", "27,,,,141,")
  save_form(first, [("Table", table)])
  expect first.texts(css("#refusal")) == [
    "Another tab has changed the curves since this form opened, and saving this table would undo that. Cancel, and press Edit to reopen it with the new curves.",
  ]

  expect first.value("Table") == table and table.contains(",141,")
  for tab in [first, second] {
    expect egg_and_eggs(tab) == ["30.0%", "140 eggs"] and text_of(tab, "#rate") == "−4.9%"
  }

  first.click("Cancel")
  first.click("Edit")
  save_form(first, [("Table", first.value("Table").replace("27,,,,140,", "27,,,,141,"))])
  for tab in [first, second] { expect egg_and_eggs(tab) == ["30.0%", "141 eggs"] }
}

fn egg_and_eggs(tab: BrowserTab) -> List<Text> {
  [egg, "Offspring, age 27, best estimate"].map(it => level_of(tab, it))
}

test "a changed table is still saved if another tab has changed only the adults and the plan" {
  (first, second) = (open_north_beach(), open_tab("/"))
  first.click("Edit")
  second.click("North beach")
  enter(second, "Adult females today", "1200")
  slide(second, nests, 30)
  save_form(first, [("Table", north_beach.replace("0,20,", "0,21,"))])
  expect ["Best % surviving", "Adult females today", slider_of(nests)].map(it => second.value(it))
    == ["21.0", "1200", "30"]
}

test "a protection's open form is cut short with a life that another tab shortens" {
  (first, second) = (open_north_beach(), open_tab("/"))
  first.click("Propose a protection")
  second.click("North beach")
  edit_population(second, [("Table", north_beach.replace("\n80,", "\n40,"))])
  expect text_of(first, "#covered") == "Protects ages 1–40"
  save_form(first, [("Name", "Boats")])
  expect text_of(second, "#protection-3 h3") == "Boats ages 1–40"
}

test "Undo can't bring back a name while another population has it" {
  tab = open_north_beach()
  edit_population(tab, [("Name", "Cove")])
  add_population(tab, north_entries())
  tab.click("Cove")
  tab.click("Undo")
  expect messages(tab) == ["That step can’t be taken. Another population is called “North beach”."]
  expect population_names(tab) == ["Cove", "North beach"] and tab.is_disabled("Redo")

  tab.click("North beach")
  edit_population(tab, [("Name", "Bay")])
  tab.click("Cove")
  tab.click("Undo")
  expect population_names(tab) == ["North beach", "Bay"]
}
