import codec
import test_tabs { BrowserTab, css, open_tab }
import ./helpers {
  copy_link, grounds, heights, messages, nests, nets, propose, save_form, set_years, slide, text_of,
}

with test_tabs

fn open_with_nets(species: Str) -> BrowserTab {
  tab = open_tab("/")
  tab.click(species)
  slide(tab, nets, 60)
  tab
}

// The adults with the plan, on the best estimates, in each of these years.
fn adults_in(tab: BrowserTab, years: [Int]) -> List<Text> {
  years.map(year => {
    tab.type("Years from today", "{year}")
    text_of(tab, "#readout .protected strong")
  })
}

fn coverage(tab: BrowserTab, id: Int) -> Text { text_of(tab, "#protection-{id} h3 small") }

test "a late start costs turtles, keeps the effort and the long run, and is one step to undo" {
  tab = open_with_nets("Loggerhead")
  expect adults_in(tab, [20]) == ["5,030"]
  set_years(tab, nets, "11", "")
  expect coverage(tab, 1) == "ages 22–54, from year 11"
  expect text_of(tab, "#protection-1 .effort") == "Prevent 60% of deaths"
  expect adults_in(tab, [10]) == ["2,780"]
    and text_of(tab, "#readout .unprotected strong") == "2,780"
  expect adults_in(tab, [11, 20]) == ["2,990", "3,800"]
  expect text_of(tab, "#readout")
    == "3,800 with your plan in 20 years (2,670 to 5,400), 1,930 without"
  expect text_of(tab, "#school figcaption") == "Adults in 20 years: 19 for every 20 today"
  expect text_of(tab, "#rate") == "+0.3%"
  expect text_of(tab, "#protection-1 .finding") == "Halts the decline at 57%"
  tab.click("Undo")
  expect adults_in(tab, [20]) == ["5,030"] and coverage(tab, 1) == "ages 22–54"
}

test "a protection works through its last year, and then stops" {
  tab = open_with_nets("Leatherback")
  expect adults_in(tab, [20]) == ["639"]
  set_years(tab, nets, "", "10")
  expect coverage(tab, 1) == "ages 16–45, years 1–10"
  expect adults_in(tab, [10, 11, 20]) == ["1,040", "879", "244"]
  expect text_of(tab, "#readout").starts_with("244 with your plan in 20 years (127 to 478)")
  set_years(tab, nets, "", "1")
  expect coverage(tab, 1) == "ages 16–45, year 1 only"
  expect adults_in(tab, [1, 20]) == ["1,230", "169"]
  set_years(tab, nets, "", "")
  expect adults_in(tab, [20]) == ["639"] and coverage(tab, 1) == "ages 16–45"
}

test "a decline that comes back when a protection ends is never called halted" {
  tab = open_with_nets("Loggerhead")
  set_years(tab, nets, "", each("10", "100"))
  expect text_of(tab, ".premise") == "With what lasts of your plan, in the long run"
  expect text_of(tab, "#trend") == "Declining" and text_of(tab, "#rate") == "−3.6%"
  expect tab.texts(css("#range dd")) == ["−6.8%", "−0.5%"]
  expect text_of(tab, "#protection-1 .finding") == "Insufficient on its own"
  expect text_of(tab, "#summary")
    == "Only “Protect feeding grounds” can halt the decline on its own."

  // The feeding grounds need all that they'd need alone.
  expect tab.texts(css(".shortcuts button")) == ["Just enough: 28%"]
}

test "the card and the comparison say why a protection that ends changes nothing in the long run" {
  tab = open_tab("/")
  expect not text_of(tab, "#comparison figcaption").contains("flat")
  set_years(tab, nets, "6", "15")
  expect text_of(tab, "#protection-1 .explanation")
    == "It ends after year 15, so long-run growth stays at −3.6% a year, even at its 90% maximum."
  expect text_of(tab, "#comparison figcaption").ends_with("so its line is flat.")
  expect Set.of(heights(tab, "#comparison .ink-1 .line")).size == 1
  expect text_of(tab, ".premise") == "With no protection, in the long run"
}

test "the survival curve's dashed line is the plan's long run" {
  tab = open_with_nets("Loggerhead")
  for_good = heights(tab, "#survival .dashes")
  expect text_of(tab, "#survival span.planned") == ", dashed with your plan"
  set_years(tab, nets, "11", "")
  slide(tab, nests, 90)
  set_years(tab, nests, "", "10")
  expect heights(tab, "#survival .dashes") == for_good
  expect text_of(tab, "#survival span.planned") == ", dashed with your plan in the long run"
}

fn open_with_boats() -> BrowserTab {
  tab = open_with_nets("Leatherback")
  set_years(tab, nets, "1", "10")
  propose(tab, "Boats", fields: [
    ("Maximum", "20"), ("Youngest age", "16"), ("First year", "6"), ("Last year", "15"),
  ])
  slide(tab, "Boats", 20)
  tab
}

test "protections overlap in the years that they share, after a reload and by a link too" {
  tab = open_with_boats()
  expect_boats(tab)
  tab.reload()
  expect_boats(tab)
  expect_boats(open_tab(copy_link(tab), browser: "another"))
}

fn expect_boats(tab: BrowserTab) {
  expect coverage(tab, 3) == "ages 16–45, years 6–15"
  expect adults_in(tab, [5, 10, 15, 20]) == ["1,210", "1,120", "591", "285"]
}

test "cards with years, and the form with a refusal, fit a phone" {
  set_time_limit(120s)
  tab = open_with_boats()
  tab.resize(320, 568)
  expect not tab.overflows_horizontally(css("html"))
  set_years(tab, "Boats", "6", "5")
  box = tab.bounding_box(css("dialog"))
  expect box.x >= 0.0
    and box.x + box.width <= 320.0
    and not tab.overflows_horizontally(css("dialog"))
  refusal = tab.bounding_box(css("#refusal"))
  expect refusal.y >= box.y and refusal.y + refusal.height <= box.y + box.height
}

const accepted_first =
  "First year: Enter a whole number from 1 to 100, or leave it blank for year 1."

fn accepted_last(first: Int) -> Text {
  "Last year: Enter a whole number from {first} to 100, or leave it blank to last for good."
}

test "a refused year stays as typed, says what its field accepts, and changes nothing" {
  tab = open_tab("/")
  tab.click("Leatherback")
  tab.click("Edit {nets}")
  tab.type("Name", "Trawls")
  refused: List<(Str, Str, Text)> = [
    ("0", "", accepted_first),
    ("", "101", accepted_last(1)),
    ("101", "", accepted_first),
    ("6", "5", accepted_last(6)),
    ("2.5", "", accepted_first),
    ("", "soon", accepted_last(1)),
    ("soon", "", accepted_first),
  ]

  for (first, last, reason) in refused {
    save_form(tab, [("First year", first), ("Last year", last)])
    expect text_of(tab, "dialog [role=alert]") == reason
    expect ["Name", "First year", "Last year"].map(it => tab.value(it)) == ["Trawls", first, last]
  }

  tab.click("Cancel")
  expect tab.is_disabled("Undo") and tab.stored(:local, "turtle-studies") is none
  set_years(tab, nets, "100", "100")
  expect coverage(tab, 1) == "ages 16–45, year 100 only"
}

type Number = Int where -5 <= it <= 105

test "just the whole years from 1 to 100 are read, if they're in order" (
  first: Number,
  last: Number,
) {
  typed = (" {first}", "{last}\u{a0}")
  if not (1 <= first <= 100) {
    expect read_years(typed.0, typed.1) fails Refusal { reason: accepted_first }
  } else if first <= last <= 100 {
    expect read_years(typed.0, typed.1) == Years { first, last }
  } else {
    reason = accepted_last(first)
    expect read_years(typed.0, typed.1) fails Refusal { reason }
  }
}

test "spaces alone are blank, and nothing but digits is a year" {
  expect read_years(" ", " ") == Years { first: 1, last: none }
  odd = each("1e1", "1 0", "1,0", "5.", "9".repeat(30))
  expect read_years(odd, "") fails Refusal { .. }
  expect read_years("", odd) fails Refusal { .. }
}

test "the form opens on the protection's years, and saving it untouched is no step" {
  (first, last) = each(("", ""), ("6", ""), ("", "15"), ("6", "15"))
  tab = open_tab("/")
  set_years(tab, nets, first, last)
  tab.reload()
  tab.click("Edit {nets}")
  expect tab.value("First year") == first and tab.value("Last year") == last
  tab.click("Save")
  expect tab.count(css("dialog")) == 0 and tab.is_disabled("Undo")
}

test "the years outlast an edit of the population" {
  tab = open_tab("/")
  tab.click("New population")
  save_form(tab, [("Name", "Cove")])
  set_years(tab, nets, "11", "")
  tab.click("Edit")
  save_form(tab, [("Table", tab.value("Table").replace("\n54", "\n60"))])
  expect coverage(tab, 1) == "ages 22–60, from year 11"
}

// The loggerheads with the nets at 60%, as the page wrote them before protections had years.
const old_study = """
  \{"species":"loggerhead","survival":\{"points":[\{"age":0,"low":400,"best":450,"high":500},
  \{"age":1,"low":670,"best":700,"high":730},\{"age":8,"low":735,"best":750,"high":765},
  \{"age":16,"low":775,"best":790,"high":805},\{"age":24,"low":790,"best":810,"high":830},
  \{"age":38,"low":810,"best":830,"high":850},\{"age":54,"low":760,"best":800,"high":840}]},
  "breeding":\{"points":[\{"age":1,"low":0,"best":0,"high":0},\{"age":21,"low":0,"best":0,"high":0},
  \{"age":27,"low":120,"best":140,"high":160},\{"age":40,"low":140,"best":170,"high":200},
  \{"age":54,"low":120,"best":160,"high":200}]},"adults_today":4000,"plan":[
  \{"id":0,"name":"Guard the nests","youngest":0,"oldest":0,"maximum":90,"effort":0},
  \{"id":1,"name":"Keep adults out of nets","youngest":22,"oldest":54,"maximum":90,"effort":60},
  \{"id":2,"name":"Protect feeding grounds","youngest":8,"oldest":21,"maximum":35,"effort":0}]}
  """

test "in an old save or link, every protection starts in year 1 and lasts for good" {
  tab = open_tab("/")
  if each(true, false) {
    tab.store(:local, "turtle-studies", "\{\"studies\":[{old_study}]}")
  } else {
    tab.visit("/#study={codec.base64_url(old_study)}")
  }

  expect tab.texts(css("#readout strong")) == ["5,030", "1,930"]
  expect text_of(tab, "#rate") == "+0.3%" and messages(tab).is_empty()
}

test "saved years that are out of range or out of order aren't read" {
  expect json.try_decode<Years>(`{"first":6,"last":6}`) == Years { first: 6, last: 6 }
  saved = each(`{"first":0}`, `{"first":101}`, `{"last":101}`, `{"first":6,"last":5}`)
  expect json.try_decode<Years>(saved) is none
}
