// A population's curves as a table of text, to paste or to edit. No number is rounded or repaired.
import unicode
import ./curve { Age, Curve, Estimate, Level, Point, max_level }
import ./curves { CurveKind, Curves, accepted_level }
import ./refusal { Refusal }
import ./subject { longest_life, shortest_life }

type Column = age | survival_percent | survival_low | survival_high | eggs | eggs_low | eggs_high

table column_for(kind: CurveKind, estimate: Estimate) -> Column {
  :survival | :low  => :survival_low
  :survival | :best => :survival_percent
  :survival | :high => :survival_high
  :breeding | :low  => :eggs_low
  :breeding | :best => :eggs
  :breeding | :high => :eggs_high
}

data Line { number: Int, text: Text }

// A line under the header. It has a cell for each of the header's columns, in the header's order.
data Row { cells: Map<Column, Text>, age_above: Int?, is_last: Bool }

// Fails with a Refusal that names the first bad line, and its first bad column.
pub fn read_table(text: Str) -> Curves {
  lines = filled_lines(text)
  header = lines.first() else fail Refusal { reason: "Paste a table, starting with its header." }
  separator: u8 = if header.text.has(',') { ',' } else { '\t' }
  columns = read_header(header, separator)
  if lines.size == 1 {
    fail Refusal { reason: "The table needs rows, starting with age 0." }
  }

  var rows = List<Row>()
  for line in lines[1..] {
    row = Row {
      cells: read_cells(line, columns, separator),
      age_above: rows.last()?.age(),
      is_last: rows.size + 2 == lines.size,
    }

    for column in columns {
      if row.problem(column) is some(problem) { fail line.refusal(column.name, problem) }
    }

    rows.push(row)
  }

  Curves {
    survival: Curve { points: rows.filter_map(row => row.point(:survival)) },
    breeding: Curve { points: rows.filter_map(row => row.point(:breeding)) },
  }
}

// A spreadsheet's empty row has only separators, so it's blank too.
fn filled_lines(text: Str) -> List<Line> {
  var lines = List<Line>()
  for index, line in text.lines() {
    if unicode.trim(line.replace(",", "")).is_empty() { continue }
    lines.push(Line { number: index + 1, text: line })
  }

  lines
}

fn Line.cells(self, separator: u8) -> List<Text> {
  @text.split(separator).list().map(cell => Text(unicode.trim(cell)))
}

fn Line.refusal(self, column: Str, problem: Str) -> Refusal {
  Refusal { reason: "Line {@number}, {column}: {problem}" }
}

fn read_header(header: Line, separator: u8) -> List<Column> {
  var columns = List<Column>()
  for index, name in header.cells(separator) {
    column = Column.from_name(name.lower_ascii()) else {
      known = Column.all.map(it => Text(it.name)).join(", ")
      shown = if name.is_empty() { "column {index + 1}" } else { "“{name}”" }
      fail header.refusal(
        shown,
        "A column has to be one of {known}. Separate them by tabs or commas.",
      )
    }

    if columns.has(column) { fail header.refusal(column.name, "This column is repeated.") }
    columns.push(column)
  }

  for needed in [Column.age, Column.survival_percent, Column.eggs] {
    if not columns.has(needed) {
      fail header.refusal(needed.name, "The header needs this column.")
    }
  }

  columns
}

// A missing or extra comma would shift the numbers into other columns. Tabs at the end of a line
// can't be seen, and editors strip them, so those may be left off.
fn read_cells(line: Line, columns: [Column], separator: u8) -> Map<Column, Text> {
  var cells = line.cells(separator)
  if separator == '\t' and cells.size < columns.size {
    cells.grow_by(columns.size - cells.size, "")
  }

  if cells.size != columns.size {
    place = columns.get(cells.size).map(it => Text(it.name)) else "column {columns.size + 1}"
    found = cells.size.with_noun("cell", "cells")
    fail line.refusal(place, "This row has {found}, but the header has {columns.size}.")
  }

  var named = Map<Column, Text>()
  for index, column in columns { named[column] = cells[index] }
  named
}

// A column that the header leaves out is blank.
fn Row.cell(self, column: Column) -> Str { @cells.get(column) else "" }

fn Row.age(self) -> Age? {
  age = try read_whole(@cell(:age))
  if age <= longest_life { age } else { none }
}

fn Row.level(self, kind: CurveKind, estimate: Estimate) -> Level? {
  read_level(@cell(column_for(kind, estimate)), kind)
}

fn Row.problem(self, column: Column) -> Text? {
  for kind in CurveKind.all {
    for estimate in Estimate.all {
      if column == column_for(kind, estimate) { return @level_problem(kind, estimate) }
    }
  }

  @age_problem()
}

fn Row.age_problem(self) -> Text? {
  age = @age() else return "Enter a whole number from 0 to {longest_life}."
  match @age_above {
    none if age != 0 => "The table needs a row for age 0 first."
    some(above) if age <= above => "The ages have to rise, and the one above is {above}."
    some(0) if age != 1 => "The table needs a row for age 1 before this one."
    _ if @is_last and age < shortest_life => {
      "The last age is the oldest, and has to be from {shortest_life} to {longest_life}."
    }
    else => none
  }
}

fn Row.level_problem(self, kind: CurveKind, estimate: Estimate) -> Text? {
  is_egg = @age() == 0
  if @cell(column_for(kind, estimate)).is_empty() {
    is_needed = if is_egg { kind == :survival } else { @age() == 1 or @is_last }
    return if estimate == :best and is_needed { Text(ages_needed(kind)) } else { none }
  }

  level = @level(kind, estimate) else return Text(accepted_level(kind))
  if kind == :breeding and is_egg and level > 0 { return "At age 0, this has to be blank or 0." }
  best_column = column_for(kind, :best)
  if @cell(best_column).is_empty() {
    return "A {estimate.name} needs a best, in {best_column.name}."
  }

  // A best that can't be read is refused in its own column.
  best = try @level(kind, :best)
  if estimate == :low and level > best { return "A low can’t be above the best." }
  if estimate == :high and level < best { return "A high can’t be below the best." }
  none
}

table ages_needed(kind: CurveKind) -> Str {
  :survival => "Survival needs a number at ages 0, 1 and the oldest."
  :breeding => "Eggs need a number at age 1 and at the oldest."
}

// The point that a row with no problem gives to one curve.
fn Row.point(self, kind: CurveKind) -> Point? {
  spec is_accepted = @age_problem() is none
    and every estimate: Estimate { @level_problem(kind, estimate) is none }

  // There's a point just where the best cell is filled, but for the eggs at age 0.
  claim if is_accepted {
    (result is not none)
      == (not @cell(column_for(kind, :best)).is_empty() and (kind == :survival or @age() != 0))
  }

  // Each estimate is its own cell's number, or the best if that cell is blank.
  claim if is_accepted and result is some(point) {
    @age() == point.age and every estimate: Estimate {
      cell = @cell(column_for(kind, estimate))
      if cell.is_empty() {
        point.level(estimate) == point.best
      } else {
        read_level(cell, kind) == point.level(estimate)
      }
    }
  }

  (age, best) = (try @age(), try @level(kind, :best))
  if kind == :breeding and age == 0 { return none }
  Point { age, low: @level(kind, :low) else best, best, high: @level(kind, :high) else best }
}

// Reads digits, which may have commas just where the page would write them.
pub fn read_whole(text: Str) -> Int? {
  digits = text.replace(",", "")
  number = try digits.parse_digits(10)
  if digits == text or number.with_commas() == text { number } else { none }
}

fn read_level(cell: Str, kind: CurveKind) -> Level? {
  if kind == :breeding { return Level.of(try read_whole(cell)) }
  (whole, decimals) = unicode.trim(cell.strip_suffix("%") else cell).cut('.')
  tenths = decimals else "0"
  if tenths.size != 1 or (whole.is_empty() and decimals is none) { return none }
  Level.of(try "{whole}{tenths}".parse_digits(10))
}

// A row for each age that has a point. A low or high that equals the best is left blank.
pub fn write_table(curves: Curves) -> Text {
  var lines: List<Text> = [Column.all.map(it => Text(it.name)).join(",")]
  for age in 0..=curves.oldest() {
    survival = curves.survival.points.first_where(point => point.age == age)
    breeding = curves.breeding.points.first_where(point => point.age == age)
    if survival is none and breeding is none { continue }
    lines.push("{age},{write_cells(survival, :survival)},{write_cells(breeding, :breeding)}")
  }

  lines.join("\n")
}

fn write_cells(found: Point?, kind: CurveKind) -> Text {
  point = found else return ",,"
  others = [point.low, point.high].map(level => {
    if level == point.best { "" } else { write_level(level, kind) }
  })

  "{write_level(point.best, kind)},{others.join(",")}"
}

fn write_level(level: Level, kind: CurveKind) -> Text {
  if kind == :breeding { return "{level}" }
  if level % 10 == 0 { "{level / 10}" } else { "{level / 10}.{level % 10}" }
}
