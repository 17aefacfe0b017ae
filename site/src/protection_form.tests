import test_tabs { BrowserTab, css, open_tab, role }
import ./helpers {
  begin_proposal, edit_protection, effort_of, fill_form, grounds, nests, nets, propose,
  remove_protection, set_years, slide, text_of,
}

with test_tabs

test "a proposed protection is assessed like the others" {
  tab = open_tab("/")
  begin_proposal(tab, " Slow the boats ")
  fill_form(tab, [("Youngest age", "5"), ("Oldest age", "30"), ("Maximum", "50")])
  expect text_of(tab, "#covered") == "Protects ages 5–30"
  tab.click("Save")
  expect text_of(tab, "#protection-3 h3") == "Slow the boats ages 5–30"
  expect text_of(tab, "#protection-3 .finding") == "Halts the decline at 18%"
}

test "the cards word a protection's ages, and the summary counts those that are proposed" {
  tab = open_tab("/")
  propose(tab, "Lights", fields: [("Youngest age", "0"), ("Oldest age", "5"), ("Maximum", "40")])
  propose(tab, "Boats", fields: [("Youngest age", "30"), ("Oldest age", "30"), ("Maximum", "100")])
  expect tab.texts(css("#protections li h3 small"))[3..] == ["eggs to age 5", "age 30"]
  expect text_of(tab, "#protection-3 .finding") == "Halts the decline at 38%"
  expect text_of(tab, "#protection-4 .explanation")
    == "Even at its 100% maximum, growth is −3.3% a year."
  expect text_of(tab, "#summary") == "3 of the 5 protections can each halt the decline alone."
  for name in [nests, nets, grounds, "Lights", "Boats"] { remove_protection(tab, name) }
  expect text_of(tab, "#summary") == "No protection has been proposed."
}

test "lowering a maximum below the need makes it insufficient, and lowers the effort too" {
  tab = open_tab("/")
  tab.click("Just enough: 57% for Keep adults out of nets")
  edit_protection(tab, nets, [("Maximum", "56")])
  expect text_of(tab, "#protection-1 .finding") == "Insufficient on its own"
  expect text_of(tab, "#protection-1 .effort") == "Prevent 56% of deaths"
  expect text_of(tab, "#trend") == "Declining"
}

test "a form with no name or a bad maximum isn't saved, and Cancel adds nothing" {
  (name, maximum) = each(("", "50"), ("Boats", ""), ("Boats", "101"), ("Boats", "half"))
  tab = open_tab("/")
  propose(tab, name, fields: [("Maximum", maximum)])
  expect tab.count(role(:dialog)) == 1
  tab.click("Cancel")
  expect tab.count(role(:dialog)) == 0 and tab.count(css(".finding")) == 3
}

test "there's room for six protections, and removing one makes room again" {
  tab = open_tab("/")
  for name in ["Boats", "Lights", "Plastic"] { propose(tab, name) }
  expect tab.is_disabled("Propose a protection")
  remove_protection(tab, nests)
  propose(tab, "Foxes")
  expect tab.texts(css("#protections li h3")).map(heading => Text(heading.cut(' ').0))
    == ["Keep", "Protect", "Boats", "Lights", "Plastic", "Foxes"]
}

test "with every protection removed, the page says so" {
  tab = open_tab("/")
  for name in [nests, nets, grounds] { remove_protection(tab, name) }

  expect tab.is_visible("There are no protections to compare. Propose one below.")
}

test "undoing a lower maximum puts the slider back above it" {
  tab = open_tab("/")
  slide(tab, nests, 80)
  edit_protection(tab, nests, [("Maximum", "0")])
  expect effort_of(tab, nests) == "0"
  tab.click("Undo")
  expect effort_of(tab, nests) == "80"
}

test "two tabs that propose at the same time each keep their protection" {
  (first, second) = (open_tab("/"), open_tab("/"))
  begin_proposal(first, "Boats")
  propose(second, "Lights")
  first.click("Save")
  expect second.texts(css("#protections li h3"))[3..] == ["Lights ages 1–54", "Boats ages 1–54"]
}

// Each card's name and ages, with its effort and its maximum.
fn cards(tab: BrowserTab) -> List<Text> {
  plans = tab.texts(css("#protections li .caption"))
  headings = tab.texts(css("#protections li h3"))
  List.filled_by(headings.size, i => "{headings[i]}: {plans[i]}")
}

type Meddling = proposes | slides | edits | delays | removes | replaces

fn meddle(tab: BrowserTab, meddling: Meddling) {
  match meddling {
    :proposes => propose(tab, "Lights")
    :slides => slide(tab, nests, 40)
    :edits => edit_protection(tab, nests, [("Oldest age", "3")])
    :delays => set_years(tab, nests, "11", "")
    :removes | :replaces => {
      remove_protection(tab, nests)
      if meddling == :replaces { propose(tab, "Lights") }
    }
  }
}

test "whatever another tab does while a form is open, saving it keeps the work of both" {
  set_time_limit(120s)
  (first, second) = (open_tab("/"), open_tab("/"))
  opener = each("Propose a protection", "Edit {nests}")
  first.click(opener)
  first.type("Name", "Boats")
  meddling = each(Meddling.all)
  meddle(second, meddling)
  before = cards(second)
  first.click("Save")

  after = cards(second)
  if opener == "Edit {nests}" and meddling is :proposes | :slides {
    expect after == before.map(card => card.replace(nests, "Boats"))
  } else {
    // There's no protection here that the form was opened on, so it adds one.
    expect after.size == before.size + 1 and after[..before.size] == before
    expect after[before.size].starts_with("Boats")
  }
}

test "a form can't remove a protection that another tab has changed or put in its place" {
  (first, second) = (open_tab("/"), open_tab("/"))
  first.click("Edit {nests}")
  expect first.is_visible("Remove")
  meddle(second, each(Meddling.edits, Meddling.replaces))
  expect not first.is_visible("Remove")
}

test "if another tab fills the plan, a form says so and keeps what was typed" {
  (first, second) = (open_tab("/"), open_tab("/"))
  begin_proposal(first, "Boats")
  for name in ["Lights", "Plastic", "Foxes"] { propose(second, name) }
  expect first.is_disabled("Save")
  expect text_of(first, "dialog [role=alert]")
    == "Another tab has filled the plan. Remove a protection there to save this one."
  meddle(second, :removes)
  first.click("Save")
  expect cards(second).map(card => Text(card.cut(' ').0))
    == ["Keep", "Protect", "Lights", "Plastic", "Foxes", "Boats"]
}
