import test_tabs { BrowserTab, css, open_tab, role }
import ./helpers {
  add_population, eggs_today, form_field, north_beach, north_entries, open_name, open_north_beach,
  outlook_of, population_names, save_form, store_beaches, text_of,
}

with test_tabs

fn point_ages(tab: BrowserTab, chart: Str) -> List<Text> {
  List.filled_by(tab.count(css("{chart} .point")), i => {
    label = tab.attribute(css("{chart} .point:nth-child({i + 1} of .point) .best"), "aria-label")
    Text((label else panic("a handle has no label")).split(',').list()[1].trim())
  })
}

fn reversed_with_tabs(table: Str) -> Text {
  table.lines().map(line => line.split(',').list().reversed().join("\t")).join("\n")
}

test "North beach has its own answers, and the loggerheads keep theirs" {
  table = each(Text(north_beach), reversed_with_tabs(north_beach.replace("0,20,", "0,20%,")))
  tab = open_tab("/")
  add_population(tab, Entries { ..north_entries(), table })
  expect open_name(tab) == "North beach" and tab.count(role(:dialog)) == 0
  expect text_of(tab, "#rate") == "−2.7%" and tab.texts(css("#range dd")) == ["−6.0%", "+0.4%"]
  expect text_of(tab, "#readout") == "347 in 20 years, or 218 to 547 on the low and high estimates"
  expect eggs_today(tab) == "30,000"
  expect text_of(tab, "#mix") == "Today’s ages are settled from the present curves."
  expect point_ages(tab, "#survival") == ["egg", "age 1", "age 10", "age 25", "age 80"]
  expect point_ages(tab, "#breeding") == ["age 1", "age 24", "age 25", "age 80"]
  expect tab.texts(css("#protections li h3 small"))
    == ["eggs and hatchlings", "ages 25–80", "ages 1–24"]
  expect tab.texts(css(".finding"))
    == ["Halts the decline at 38%", "Insufficient on its own", "Halts the decline at 16%"]

  tab.reload()
  expect open_name(tab) == "North beach" and outlook_of(tab) == ["−2.7%", "347"]
  tab.click("Loggerhead")
  expect outlook_of(tab) == ["−3.6%", "1,930"]
}

test "all but the name start from the open study" {
  tab = open_north_beach()
  tab.click("New population")
  expect ["Name", "Adult age", "Adult females today", "Table"].map(it => tab.value(form_field(it)))
    == ["", "25", "600", north_beach]
  save_form(tab, [("Name", "South beach")])
  expect population_names(tab) == ["North beach", "South beach"] and open_name(tab) == "South beach"
  expect outlook_of(tab) == ["−2.7%", "347"]

  tab.click("Loggerhead")
  tab.click("New population")
  save_form(tab, [("Name", "Our loggerheads")])
  expect outlook_of(tab) == ["−3.6%", "1,930"] and eggs_today(tab) == "201,000"
}

test "a name that's taken is refused, and Cancel adds nothing" {
  tab = open_north_beach()
  tab.click("New population")
  save_form(tab, [("Name", " NORTH beach")])
  expect text_of(tab, "dialog .alert") == "Another population is called “North beach”."
  expect tab.value("Name") == " NORTH beach"
  tab.click("Cancel")
  expect population_names(tab) == ["North beach"]
}

test "there may be twelve, even if another tab adds the twelfth while the form is open" {
  tab = open_tab("/")
  store_beaches(tab, 11)
  tab.click("New population")
  other = open_tab("/")
  add_population(other, north_entries())
  expect other.is_disabled("New population") and other.is_visible("You can keep up to 12.")
  save_form(tab, [("Name", "Cove")])
  expect text_of(tab, "dialog .alert").starts_with("There’s no room for “Cove”.")
  expect population_names(other).size == 12
}

test "a population's download bears its name, and nothing calls its numbers made up" {
  tab = open_north_beach()
  tab.click("How the model works")
  words = ["made up", "illustrative", "field data"]
  expect not words.any(word => tab.screen().contains(word))
  tab.click("The life table")
  tab.click("Download CSV")
  expect tab.downloads()[0].name == "North beach-life-table.csv"
  expect tab.downloads()[0].text().lines().size == 82

  tab.click("Green")
  tab.click("How the model works")
  expect words.all(word => tab.screen().contains(word))
}

test "two tabs can each add a population, and keep each other's changes to one" {
  (first, second) = (open_north_beach(), open_tab("/"))
  add_population(second, Entries { ..north_entries(), name: "Cove" })
  expect population_names(first) == ["North beach", "Cove"] and open_name(first) == "North beach"

  first.press_in("Survival, egg, best estimate", "up")
  second.click("North beach")
  second.type("Deaths prevented by Guard the nests", "30")
  expect second.value("Best % surviving") == "20.5"
  expect first.value("Deaths prevented by Guard the nests") == "30" and first.is_disabled("Undo")
}
