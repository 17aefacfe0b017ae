// The life table as rows, to show or to download.
import csv
import fields
import ./growth { contributions }
import ./life_table { LifeTable, shares_from_birth }

// The last two columns are none if no turtle lives to lay an egg.
pub data AgeRow {
  age: Int,
  survival_percent: F64,
  surviving_from_birth: F64,
  eggs_per_female: F64,
  growth_share_percent: F64?,
  worth_in_eggs: F64?,
}

pub AgeRow is fields.Fields
AgeRow is csv.Csv

pub fn rows_of(life: LifeTable) -> List<AgeRow> {
  claim result.size == life.size
  claim every age, row in result {
    row.age == age and identical(row.surviving_from_birth, shares_from_birth(life)[age])
  }

  (alive, found) = (shares_from_birth(life), contributions(life))
  List.filled_by(life.size, age => AgeRow {
    age,
    // No turtle outlives the oldest class, whatever its curve says there.
    survival_percent: if age + 1 < life.size {
      (life[age].survival_share() * 100.0).round_to(4)
    } else {
      0.0
    },
    surviving_from_birth: alive[age],
    eggs_per_female: life[age].eggs_a_year(),
    growth_share_percent: found.map(ages => (ages[age].share * 100.0).round_to(4)),
    worth_in_eggs: found.map(ages => ages[age].worth.round_to(2)),
  })
}

pub fn as_csv(rows: [AgeRow]) -> Text {
  var writer = csv.Writer.for_programs(',')
  writer.write_header<AgeRow>()
  for row in rows { writer.write_record(row) }
  writer.take_text()
}
