import random
import ./curve { curve_of }
import ./helpers { north_beach }
import ./species { Species }
import ./study { Study }

fn north_curves() -> Curves {
  Curves {
    survival: curve_of([
      (0, 150, 200, 250), (1, 700, 700, 700), (10, 780, 800, 820), (25, 860, 880, 900),
      (80, 860, 880, 900),
    ]),
    breeding: curve_of([(1, 0, 0, 0), (24, 0, 0, 0), (25, 80, 100, 120), (80, 80, 100, 120)]),
  }
}

fn refusal_of(text: Str) -> Text {
  _ = read_table(text) catch refused { return refused.reason }
  "accepted"
}

test "North beach's table is its curves' points, and is written back as it was" {
  expect read_table(north_beach) == north_curves()
  expect write_table(north_curves()) == north_beach
}

test "each species' table reads back" (species: Species) {
  expect read_table(write_table(Study(species).curves)) == Study(species).curves
}

test "a table may be spelled in other ways" {
  tabbed = north_beach.replace(",", "\t")
  text = each(
    north_beach.replace("0,20,15,25,,,", "0,20.0%,15 %,025,0,0,0"),
    "\u{feff}\n \n{north_beach.upper_ascii().replace("\n", "\r\n,,,\r\n")}\n\n",
    north_beach.replace(",", " ,\u{a0}"),
    north_beach.replace("24,", "23,,,,,,\n24,"),
    tabbed.lines().map(line => Text(line.trim())).join("\n"),
  )
  expect read_table(text) == north_curves()
}

test "a refusal names the line and the column" {
  (from, to, reason) = each(
    ("10,80,", "10,80.25,", "Line 4, survival_percent: Enter a percentage"),
    ("10,80,78", "10,80,81", "Line 4, survival_low: A low can’t be above"),
    ("78,82", "78,79.9", "Line 4, survival_high: A high can’t be below"),
    ("10,80,78", "10,,78", "Line 4, survival_low: A low needs a best"),
    ("10,80,78", "\n \n10,80,x", "Line 6, survival_low: Enter a percentage"),
    ("24,", "10,", "Line 5, age: The ages have to rise"),
    ("24,", "24.0,", "Line 5, age: Enter a whole number"),
    ("24,", ",", "Line 5, age: Enter a whole number"),
    ("24,,,,0,,", "24,,,,,,1", "Line 5, eggs_high: A high needs a best"),
    ("24,,,,0,,", "24,,,,0,", "Line 5, eggs_high: This row has 6 cells, but the header has 7."),
    ("10,80,", "10,80,5,", "Line 4, column 8: This row has 8 cells, but the header has 7."),
    ("\n80,", "\n101,", "Line 7, age: Enter a whole number from 0 to 100."),
    ("80,88,86,90", "80,,,", "Line 7, survival_percent: Survival needs"),
    ("80,88,86,90,100,80,120", "80,88,,,,,", "Line 7, eggs: Eggs need"),
    ("0,20,15,25,,,\n", "", "Line 2, age: The table needs a row for age 0"),
    ("0,20,15,25", "0,,,", "Line 2, survival_percent: Survival needs"),
    ("25,,,\n", "25,1,,\n", "Line 2, eggs: At age 0"),
    ("25,,,\n", "25,0,,1\n", "Line 2, eggs_high: At age 0"),
    ("1,70,,,0,,\n", "", "Line 3, age: The table needs a row for age 1"),
    ("1,70,,,0", "1,,,,0", "Line 3, survival_percent: Survival needs"),
    ("1,70,,,0", "1,70,,,", "Line 3, eggs: Eggs need"),
    ("survival_low", "survival_lo", "Line 1, “survival_lo”: A column has to be one of"),
    ("eggs_high", "eggs_high,", "Line 1, column 8: A column has to be one of"),
    ("eggs_high", "Eggs_Low", "Line 1, eggs_low: This column is repeated."),
    ("eggs,", "", "Line 1, eggs: The header needs this column."),
  )
  expect refusal_of(north_beach.replace(from, to)).starts_with(reason)
}

test "the first bad column is the leftmost, and a life has to reach 5" {
  expect refusal_of("eggs,survival_percent,age\nx,x,x").starts_with("Line 2, eggs:")
  expect refusal_of("age,eggs,survival_percent\n0,,9\n1,0,9\n4,9,9").starts_with("Line 4, age:")
  expect refusal_of("age,eggs,survival_percent\n0,,9\n1,0,9\n5,9,9") == "accepted"
  expect refusal_of("age,eggs,survival_percent") == "The table needs rows, starting with age 0."
  expect refusal_of(" \n") == "Paste a table, starting with its header."
}

test "every level reads as it's written" {
  for level in 0..=max_level {
    expect read_level((F64(level) / 10.0).to_fixed(1), :survival) == level
    expect read_level(level.with_commas(), :breeding) == level
    for kind in CurveKind.all { expect read_level(write_level(level, kind), kind) == level }
  }

  expect read_level(".5", :survival) == 5
}

test "no number is rounded or repaired" {
  for kind in CurveKind.all {
    for cell in [
      "-1", "-0", "+5", "1e1", "8 0", "80,5", "80.25", "80.50", "80.", "%", "5%%", "1001",
    ] {
      expect read_level(cell, kind) is none
    }

    expect read_level("9".repeat(30), kind) is none
  }

  expect read_level("100.1", :survival) is none and read_level("101", :survival) is none
  expect read_level("5.0", :breeding) is none and read_level("5%", :breeding) is none
}

// Levels in any order, of which the middle one is the best.
type Levels = [Level; 3]

fn point_of(age: Int, levels: Levels) -> Point {
  sorted = levels.sorted()
  Point { age, low: sorted[0], best: sorted[1], high: sorted[2] }
}

test "an accepted table is exactly the curves' points, whatever the order of its columns" (
  ends: [Levels; 5],
  between: List<(u8, Levels?, Levels?)>,
  seed: u32,
  has_tabs: Bool,
) {
  var rows: List<(Int, Levels?, Levels?)> = [(0, ends[0], none), (1, ends[1], ends[2])], age = 1
  for (gap, survival, eggs) in between[..min(between.size, 23)] {
    age += Int(gap) % 4 + 1
    rows.push((age, survival, eggs))
  }

  rows.push((age + 7, ends[3], ends[4]))
  var order = List.filled_by(7, i => i), dice = random.new(seed)
  dice.shuffle(edit order)

  var lines: List<List<Text>> = [north_beach.lines()[0].split(',').list().map(name => Text(name))]
  for (row_age, survival, eggs) in rows {
    var cells: List<Text> = ["{row_age}"]
    for place in [1, 0, 2] {
      cells.push(survival.map(it => "{(F64(it.sorted()[place]) / 10.0).to_fixed(1)}%") else "")
    }

    for place in [1, 0, 2] { cells.push(eggs.map(it => "{it.sorted()[place]}") else "") }
    lines.push(cells)
  }

  separator = if has_tabs { "\t" } else { ", " }
  curves = read_table(lines.map(cells => order.map(i => cells[i]).join(separator)).join("\n"))
  expect curves.survival.points == rows.filter_map(row => point_of(row.0, try row.1))
  expect curves.breeding.points == rows.filter_map(row => point_of(row.0, try row.2))
  expect read_table(write_table(curves)) == curves
}

test "a table with any slip in it is refused, or reads as curves that read back" (
  slips: List<(u8, u8)>,
) {
  var text: List<u8> = north_beach.bytes
  for (place, key) in slips[..min(slips.size, 4)] {
    text[text.size - 1 - Int(place) % 100] = "0159,,\n\t .%-"[Int(key) % 12]
  }

  curves = read_table(text.utf8_lossy()) catch refused {
    expect refused.reason.starts_with("Line ")
    return
  }

  expect read_table(write_table(curves)) == curves
}
