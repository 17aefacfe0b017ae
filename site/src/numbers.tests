import test_tabs { css, open_tab }
import ./details { Entries }
import ./helpers { add_population, enter, make_plan, text_of }

with test_tabs

test "the life table has a row for each age" {
  tab = open_tab("/")
  tab.click("The life table")
  cells = tab.texts(css("#numbers tbody td"))
  expect cells[..12]
    == ["0", "45.0%", "100.0%", "0", "3.4%", "1", "1", "70.0%", "45.0%", "0", "3.4%", "2"]
}

test "the download has every age, and nobody survives the last" {
  tab = open_tab("/")
  tab.click("The life table")
  tab.click("Download CSV")
  [file] = tab.downloads() else panic("there should be one download")
  lines = file.text().lines()
  expect file.name == "loggerhead-life-table.csv" and lines.size == 56
  expect lines[0]
    == "age,survival_percent,surviving_from_birth,eggs_per_female,growth_share_percent,worth_in_eggs"

  // Of a billion eggs, rounded down to whole turtles each year, 264,097 reach age 30.
  expect lines[31] == "30,81.8571,0.000264097,146.923,1.1913,523.82"
  expect lines[55].starts_with("54,0,")
}

test "a plan changes neither the life table nor its download" {
  tab = open_tab("/")
  tab.click("The life table")
  cells = tab.texts(css("#numbers tbody td"))
  tab.click("Download CSV")
  make_plan(tab)
  expect tab.texts(css("#numbers tbody td")) == cells
  tab.click("Download CSV")
  [without_plan, with_plan] = tab.downloads() else panic("there should be two downloads")
  expect with_plan.text() == without_plan.text()
}

test "the life table follows the curves" {
  tab = open_tab("/")
  tab.click("The life table")
  enter(tab, "Best % surviving", "20")
  expect tab.texts(css("#numbers tbody td"))[..12]
    == ["0", "20.0%", "100.0%", "0", "3.2%", "1", "1", "70.0%", "20.0%", "0", "3.2%", "5"]
}

test "an age that no egg reaches has its worth in the table and the download, but no share" {
  tab = open_tab("/")
  tab.focus("Survival, age 38, best estimate")
  enter(tab, "Best % surviving", "0")
  tab.click("The life table")
  expect tab.texts(css("#numbers tbody tr", showing: "216"))
    .has("50 60.0% less than 1 in a billion 163 0.0% 216")
  tab.click("Download CSV")
  expect tab.downloads()[0].text().lines()[51] == "50,60,0,162.857,0,216.14"
}

// This is one of the README's known limits.
test "the download gives Infinity for a worth that's too vast for a float" {
  table = "age,survival_percent,eggs\n0,0.1,\n1,0.1,0\n2,0,1\n3,100,1\n100,100,1000"
  tab = open_tab("/")
  add_population(tab, Entries { name: "Cove", adult_age: "2", adults_today: "10", table })
  expect text_of(tab, "#rate") == "−99.9%"
  tab.click("The life table")
  tab.click("Download CSV")
  expect tab.downloads()[0].text().lines()[3..5] == ["2,0,0.000001,1,0,0.5", "3,100,0,1,0,Infinity"]
}
