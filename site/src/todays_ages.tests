import test_tabs { BrowserTab, open_tab }
import ./helpers { copy_link, eggs_today, enter, messages, outlook_of, text_of }

with test_tabs

const settle_button = "Settle today’s ages"

fn set_survival(tab: BrowserTab, age: Str, percent: Str) {
  tab.focus("Survival, {age}, best estimate")
  enter(tab, "Best % surviving", percent)
}

test "a species' ages can be settled, which outlasts a reload and a link, until Reset" {
  set_time_limit(120s)
  tab = open_tab("/")
  set_survival(tab, "egg", "8")
  for (age, percent) in [(1, 70), (8, 75), (16, 85), (24, 92), (38, 92), (54, 90)] {
    set_survival(tab, "age {age}", "{percent}")
  }

  expect outlook_of(tab) == ["−2.7%", "8,570"]
  expect text_of(tab, "#mix") == "Today’s ages are the species’ first mix."
  tab.click(settle_button)
  expect outlook_of(tab) == ["−2.7%", "2,300"] and eggs_today(tab) == "261,000"
  tab.reload()
  for seen in [tab, open_tab(copy_link(tab), browser: "other")] {
    expect outlook_of(seen) == ["−2.7%", "2,300"] and eggs_today(seen) == "261,000"
    expect text_of(seen, "#mix") == "Today’s ages are settled from the present curves."
  }

  tab.click("Reset")
  expect outlook_of(tab) == ["−3.6%", "1,930"] and eggs_today(tab) == "201,000"
  expect text_of(tab, "#mix") == "Today’s ages are the species’ first mix."
}

test "settling is one step to undo, or none if the ages are settled already" {
  tab = open_tab("/")
  tab.click(settle_button)
  expect tab.is_disabled("Undo") and tab.is_disabled("Reset")
  set_survival(tab, "egg", "8")
  before = outlook_of(tab)
  tab.click(settle_button)
  tab.click(settle_button)
  expect outlook_of(tab) != before
  tab.click("Undo")
  expect outlook_of(tab) == before
}

test "pulling a curve afterward leaves today's ages, and the page says where they're from" {
  tab = open_tab("/")
  set_survival(tab, "egg", "8")
  tab.click(settle_button)
  eggs = eggs_today(tab)
  set_survival(tab, "age 24", "50")
  expect eggs_today(tab) == eggs
  expect text_of(tab, "#mix") == "Today’s ages were settled from earlier curves."
}

test "settling is refused with the reason" {
  (young_eggs, reason) = each(("0", "to lay an egg"), ("50", "to be an adult"))
  tab = open_tab("/")
  set_survival(tab, "age 8", "0")
  tab.focus("Offspring, age 1, best estimate")
  enter(tab, "Best number of eggs", young_eggs)
  tab.click(settle_button)
  expect messages(tab)
    == ["Today’s ages can’t be settled. On the best estimates, no hatchling lives {reason}."]
  expect eggs_today(tab) == "201,000"
}
