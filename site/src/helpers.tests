import json
import test_tabs { BrowserTab, css, open_tab }
import ./curve { Age }
import ./details { Entries }
import ./life_table { LifeTable, Rates }
import ./protection { Percent, Protection }
import ./shelf { Shelf }
import ./study { Study }

// Builds a life table from each age's survival, in percent, and its eggs.
pub fn life_of(rows: [(Int, Int)]) -> LifeTable {
  rows.map(((percent, eggs)) => Rates { survival: percent * 10_000_000, eggs: eggs * 1000 })
}

// An egg has to have a chance of 1 in 5 to reach age 2, and has 1 in 10.
pub fn declining_life() -> LifeTable { life_of([(20, 0), (50, 0), (0, 10)]) }

pub fn covering(
  youngest: Age,
  oldest: Age,
  maximum: Percent = 100,
  effort: Percent = 0,
) -> Protection {
  Protection { id: 0, name: "", youngest, oldest, maximum, effort }
}

// The text of the one element that a selector matches.
pub fn text_of(tab: BrowserTab, selector: Str) -> Text {
  [text] = tab.texts(css(selector)) else panic("{selector} doesn't match just one element")
  text
}

// How far up its plot each corner of a path is, in percent.
pub fn heights(tab: BrowserTab, selector: Str) -> List<Text> {
  path = tab.attribute(css(selector), "d") else panic("{selector} isn't a path")
  path.replace("Z", "").words().list().map(corner => {
    down = corner.cut(',').1?.to_float() else panic("{corner} isn't a corner")
    (100.0 - down).to_fixed(1)
  })
}

// The handle of the best estimate of the eggs' survival.
pub const egg = "Survival, egg, best estimate"

// What a curve's handle says that its level is.
pub fn level_of(tab: BrowserTab, handle: Str) -> Text {
  tab.attribute(handle, "aria-valuetext") else panic("{handle} isn't a handle")
}

pub fn enter(tab: BrowserTab, field: Str, text: Str) {
  tab.type(field, text)
  tab.press("enter")
}

// Presses a key until the target has the focus, which is all that someone with no pointer can do.
pub fn press_until(tab: BrowserTab, key: Str, target: Str) {
  for _ in 0..100 {
    if tab.is_focused(target) { return }
    tab.press(key)
  }

  panic("{key} never reaches {target}")
}

// The tooltip of one age's bar, and how tall that bar is.
pub fn bar_at(tab: BrowserTab, chart: Str, age: Int) -> (Text, Text) {
  tip = tab.attribute(css("{chart} .column:nth-child({age + 1})"), "data-tip")
  (tip else panic("the bar has no tooltip"), heights(tab, "{chart} .bars")[age * 4 + 1])
}

// The names of the protections that every study starts with.
pub const nests = "Guard the nests"
pub const nets = "Keep adults out of nets"
pub const grounds = "Protect feeding grounds"

// The label of a protection's slider.
pub fn slider_of(protection: Str) -> Text { "Deaths prevented by {protection}" }

pub fn slide(tab: BrowserTab, protection: Str, effort: Int) {
  tab.type(slider_of(protection), "{effort}")
}

pub fn effort_of(tab: BrowserTab, protection: Str) -> Text { tab.value(slider_of(protection)) }

// Gives the loggerheads a plan that halts their decline, with some of each protection.
pub fn make_plan(tab: BrowserTab) {
  slide(tab, nests, 40)
  slide(tab, nets, 30)
  slide(tab, grounds, 10)
  expect text_of(tab, "#trend") == "Recovering"
}

pub fn messages(tab: BrowserTab) -> List<Text> {
  tab.texts(css("[data-kind=error]")).map(text => Text(text.replace("×", "").trim()))
}

pub fn verdict_of(tab: BrowserTab) -> List<Text> { [text_of(tab, "#trend"), text_of(tab, "#rate")] }

// The growth rate, and the adults in 20 years, on the best estimates.
pub fn outlook_of(tab: BrowserTab) -> List<Text> {
  [text_of(tab, "#rate"), text_of(tab, "#readout strong")]
}

pub fn eggs_today(tab: BrowserTab) -> Text { text_of(tab, "#cohort").words().list()[2] }

pub fn copy_link(tab: BrowserTab) -> Text {
  tab.click("Copy link")
  "/#{tab.copied()?.cut('#').1 else panic("no link was copied")}"
}

pub const north_beach = """
  age,survival_percent,survival_low,survival_high,eggs,eggs_low,eggs_high
  0,20,15,25,,,
  1,70,,,0,,
  10,80,78,82,,,
  24,,,,0,,
  25,88,86,90,100,80,120
  80,88,86,90,100,80,120
  """

pub fn north_entries() -> Entries {
  Entries { name: "North beach", adult_age: "25", adults_today: "600", table: north_beach }
}

// North beach's study, under any name.
pub fn own_study(id: Int, name: Str) -> Study {
  Entries { ..north_entries(), name }.read().new_study(id)
}

// The target for a field of a dialog's form, for the two whose labels won't do.
pub fn form_field(label: Str) -> Text {
  match label {
    // The page behind the form has a field for the adults too.
    "Adult females today" => css("dialog .facts label:last-child input")
    // Its label takes in the hint below it.
    "Maximum" => css("dialog [inputmode][required]")
    else => label
  }
}

// Types in these fields of whichever form is open, a population's or a protection's.
pub fn fill_form(tab: BrowserTab, fields: [(Str, Str)]) {
  for (field, text) in fields { tab.type(form_field(field), text) }
}

pub fn save_form(tab: BrowserTab, fields: [(Str, Str)]) {
  fill_form(tab, fields)
  tab.click("Save")
}

// Opens the form for a new protection, and leaves it open with this name in it.
pub fn begin_proposal(tab: BrowserTab, name: Str) {
  tab.click("Propose a protection")
  tab.type("Name", name)
}

pub fn propose(tab: BrowserTab, name: Str, fields: [(Str, Str)] = []) {
  begin_proposal(tab, name)
  save_form(tab, fields)
}

pub fn edit_protection(tab: BrowserTab, protection: Str, fields: [(Str, Str)]) {
  tab.click("Edit {protection}")
  save_form(tab, fields)
}

pub fn set_years(tab: BrowserTab, protection: Str, first: Str, last: Str) {
  edit_protection(tab, protection, [("First year", first), ("Last year", last)])
}

pub fn remove_protection(tab: BrowserTab, protection: Str) {
  tab.click("Edit {protection}")
  tab.click("Remove")
}

pub fn add_population(tab: BrowserTab, entries: Entries) {
  tab.click("New population")
  save_form(tab, [
    ("Name", entries.name),
    ("Adult age", entries.adult_age),
    ("Adult females today", entries.adults_today),
    ("Table", entries.table),
  ])
}

pub fn open_north_beach() -> BrowserTab {
  tab = open_tab("/")
  add_population(tab, north_entries())
  tab
}

// The names of the populations, which come after the four species.
pub fn population_names(tab: BrowserTab) -> List<Text> { tab.texts(css(".segmented button"))[4..] }

pub fn open_name(tab: BrowserTab) -> Text { text_of(tab, ".segmented [aria-pressed=true]") }

// Saves these as another tab would, in place of all that's saved.
pub fn store_studies(tab: BrowserTab, studies: [Study]) {
  tab.store(:local, "turtle-studies", json.encode(Shelf { studies }))
}

// Puts a study straight in storage and opens it, which is quicker than typing it in.
pub fn open_study(tab: BrowserTab, study: Study) {
  store_studies(tab, [study])
  tab.click(study.subject.label())
}

pub fn store_beaches(tab: BrowserTab, count: Int) {
  store_studies(tab, List.filled_by(count, id => own_study(id, "Beach {id}")))
}

// A population with a point at every age from 0 to 100.
pub fn dense_entries() -> Entries {
  rows = List.filled_by(101, age => {
    if age == 0 { "0,10,0" } else if age < 30 { "{age},80,0" } else { "{age},95,120" }
  })

  table = "age,survival_percent,eggs\n{rows.join("\n")}"
  Entries { name: "Every age", adult_age: "30", adults_today: "1000", table }
}
