import random
import test_tabs { BrowserTab, open_tab, wait }
import ./helpers {
  effort_of, egg, enter, level_of, messages, nets, north_entries, open_name, open_north_beach,
  outlook_of, population_names, save_form, slide, text_of,
}

with test_tabs

test "the species, its curves and its plan outlast a reload" {
  tab = open_tab("/")
  tab.click("Green")
  tab.press_in(egg, "up")
  slide(tab, nets, 30)
  tab.reload()
  expect level_of(tab, egg) == "13.5%" and effort_of(tab, nets) == "30"
}

test "Undo and Redo go through the changes, by button or by key" {
  tab = open_tab("/")
  tab.press_in(egg, "up")
  slide(tab, nets, 30)
  tab.click("Undo")
  expect level_of(tab, egg) == "45.5%" and effort_of(tab, nets) == "0"
  tab.press("ctrl+z")
  expect level_of(tab, egg) == "45.0%" and tab.is_disabled("Undo")
  tab.press("ctrl+shift+z")
  tab.click("Redo")
  expect level_of(tab, egg) == "45.5%" and effort_of(tab, nets) == "30" and tab.is_disabled("Redo")
}

test "each species has its own history" {
  tab = open_tab("/")
  tab.press_in(egg, "up")
  tab.click("Green")
  expect tab.is_disabled("Undo")
  tab.click("Loggerhead")
  tab.click("Undo")
  expect level_of(tab, egg) == "45.0%"
}

test "Reset can be undone" {
  tab = open_tab("/")
  expect tab.is_disabled("Reset")
  tab.press_in(egg, "up")
  tab.click("Reset")
  expect level_of(tab, egg) == "45.0%"
  tab.click("Undo")
  expect level_of(tab, egg) == "45.5%"
}

test "undoing a new point leaves a point selected" {
  tab = open_tab("/")
  tab.focus("Survival, age 38, best estimate")
  tab.click("Add a point to Survival")
  tab.focus("Survival, age 54, best estimate")
  tab.click("Undo")
  expect tab.value("Survival point’s age") == "54"
}

test "two tabs keep each other's work, and Undo can't erase the other's" {
  (first, second) = (open_tab("/"), open_tab("/"))
  first.press_in(egg, "up")
  slide(second, nets, 30)
  expect level_of(second, egg) == "45.5%" and effort_of(first, nets) == "30"
  expect first.is_disabled("Undo")

  second.click("Green")
  second.press_in(egg, "down")
  expect level_of(first, egg) == "45.5%"
}

test "Reset can still be undone after another tab changes a different species" {
  (first, second) = (open_tab("/"), open_tab("/"))
  first.press_in(egg, "up")
  first.click("Reset")
  second.click("Green")
  second.press_in(egg, "up")
  expect first.is_enabled("Undo")
  first.click("Undo")
  expect level_of(first, egg) == "45.5%" and level_of(second, egg) == "13.5%"
}

type Move = change | undo | redo | switch
data Steps { back: List<Text> = [], forward: List<Text> = [] }

test "each tab can undo and redo its own changes to a species, until another tab changes that one" {
  set_time_limit(120s)

  // A page is slow to open, so this plays a few long games in place of many short ones.
  var dice = random.new(each(1, 2, 3, 4))
  (tabs, names) = ([open_tab("/"), open_tab("/")], ["Loggerhead", "Green"])
  var adults: List<Text> = ["4000", "9000"], shown = [0, 0]
  var steps = List.filled(2, List.filled(2, Steps {}))
  for number in 0..50 {
    (who, move) = (dice.below(2), Move.all[dice.below(4)])
    (tab, which) = (tabs[who], shown[who])
    before = copy adults[which]
    edit own = steps[who][which]
    match move {
      :change => {
        adults[which] = "{number + 1}"
        own = Steps { back: own.back + [before] }
        enter(tab, "Adult females today", adults[which])
      }
      :undo => {
        adults[which] = own.back.pop() else continue
        own.forward.push(before)
        tab.click("Undo")
      }
      :redo => {
        adults[which] = own.forward.pop() else continue
        own.back.push(before)
        tab.click("Redo")
      }
      :switch => {
        shown[who] = 1 - which
        tab.click(names[shown[who]])
      }
    }

    if move != :switch { steps[1 - who][which] = Steps {} }
    for i, seen in tabs {
      expect seen.value("Adult females today") == adults[shown[i]]
      expect seen.is_disabled("Undo") == steps[i][shown[i]].back.is_empty()
      expect seen.is_disabled("Redo") == steps[i][shown[i]].forward.is_empty()
    }
  }
}

test "damaged storage gives the first numbers" {
  tab = open_tab("/")
  tab.press_in(egg, "up")
  saved = tab.stored(:local, "turtle-studies") else panic("nothing was saved")
  tab.store(:local, "turtle-studies", saved.replace(`"best":455`, `"best":4550`))
  tab.reload()
  expect level_of(tab, egg) == "45.0%" and text_of(tab, "#rate") == "−3.6%"
}

const adults_field = "Adult females today"

// Saves a loggerhead study and a green one, and then gives the greens' eggs a survival of 135%.
fn damage_the_greens(tab: BrowserTab, is_heard: Bool) {
  enter(tab, adults_field, "1,234")
  tab.click("Green")
  enter(tab, "Best % surviving", "13.5")
  saved = tab.stored(:local, "turtle-studies") else panic("nothing was saved")
  tab.store(
    :local,
    "turtle-studies",
    saved.replace(`"best":135`, `"best":1350`),
    is_heard: is_heard,
  )
}

const greens_unread = "A saved study couldn’t be read (Green), so it’s back to its first numbers."

test "a damaged study is named, and the others open as saved and outlast the next save" {
  tab = open_tab("/")
  damage_the_greens(tab, is_heard: false)
  tab.reload()
  expect level_of(tab, egg) == "13.0%"
  tab.click("Loggerhead")
  expect tab.value(adults_field) == "1234"
  expect messages(tab) == [greens_unread]

  tab.click("Leatherback")
  enter(tab, adults_field, "77")
  tab.reload()
  expect tab.value(adults_field) == "77" and messages(tab).is_empty()
  tab.click("Loggerhead")
  expect tab.value(adults_field) == "1234"
}

test "the message shows once, even in an open page, and stays until it's dismissed" {
  tab = open_tab("/")
  damage_the_greens(tab, is_heard: true)
  tab.click("Loggerhead")
  enter(tab, adults_field, "77")
  wait(1h)
  expect messages(tab) == [greens_unread]
  tab.click("Dismiss")
  enter(tab, adults_field, "78")
  expect messages(tab).is_empty()
}

test "when nothing saved can be read, the message names no species, and a first visit has none" {
  tab = open_tab("/")
  expect messages(tab).is_empty()
  enter(tab, adults_field, "1234")
  tab.store(:local, "turtle-studies", "turtle", is_heard: false)
  tab.reload()
  expect messages(tab) == ["A saved study couldn’t be read, so it’s back to its first numbers."]
  for species in Species.all {
    tab.click(species.label)
    expect tab.is_disabled("Reset")
  }
}

test "a damaged population is named and gone, and the others are as saved" {
  tab = open_north_beach()
  tab.click("New population")
  save_form(tab, [("Name", "South beach")])
  expect outlook_of(tab) == ["−2.7%", "347"]
  saved = tab.stored(:local, "turtle-studies") else panic("nothing was saved")
  (north, some(south)) = saved.cut_text("South beach") else panic("South beach wasn't saved")
  damaged = "{north}South beach{south.replace(`"best":200`, `"best":2000`)}"
  tab.store(:local, "turtle-studies", damaged, is_heard: false)
  tab.reload()
  expect messages(tab) == ["A saved population couldn’t be read (South beach), so it’s gone."]
  expect population_names(tab) == ["North beach"] and open_name(tab) == "Loggerhead"
  tab.click("North beach")
  expect outlook_of(tab) == ["−2.7%", "347"]
}

test "the page still works when nothing can be saved" {
  tab = open_tab("/")
  tab.set_storage_full(true)
  tab.click("Green")
  tab.press_in(egg, "up")
  tab.press_in(egg, "up")
  expect level_of(tab, egg) == "14.0%"
}

test "a population can still be made and changed when nothing can be saved" {
  tab = open_tab("/")
  tab.set_storage_full(true)
  helpers.add_population(tab, north_entries())
  enter(tab, "Best % surviving", "10")
  expect open_name(tab) == "North beach" and outlook_of(tab) == ["−4.6%", "347"]
}
