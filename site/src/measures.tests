import ./helpers { life_of }

type Tens = Int where 0 <= it <= 10
type Clutch = Int where 0 <= it <= 40

// The points of growth that a tenth fewer deaths at these ages would add, worked without a plan.
fn expected_gain(rows: [(Tens, Clutch)], youngest: Int, oldest: Int) -> F64 {
  (before, after) = (life_with(rows, 0, -1), life_with(rows, youngest, oldest))
  (growth_factor(after) - growth_factor(before)) * 100.0
}

fn life_with(rows: [(Tens, Clutch)], youngest: Int, oldest: Int) -> LifeTable {
  life_of(List.filled_by(rows.size, age => {
    (tens, eggs) = rows[age]
    saved = if youngest <= age <= oldest { 10 - tens } else { 0 }
    (tens * 10 + saved, if age == 0 { 0 } else { eggs })
  }))
}

test "the gain is what fewer deaths add to growth, and is only left out if nothing grows" (
  rows: [(Tens, Clutch); 4],
) {
  life = life_with(rows, 0, -1)
  by_age = List.filled_by(4, age => expected_gain(rows, age, age))
  by_stage: List<F64> = [expected_gain(rows, 0, 1), expected_gain(rows, 2, 3)]
  found = Measure.gain.read(life, [
    Stage { name: "Young", youngest: 0, oldest: 1 },
    Stage { name: "Old", youngest: 2, oldest: 3 },
  ])

  if growth_factor(life) == 0.0 and by_stage.all(points => points == 0.0) {
    expect found is none
  } else {
    expect found == Readings { by_age, by_stage }
  }
}
