import ./curve { Level }
import ./forecast { Forecast }
import ./helpers { north_entries }
import ./measures { Measure, stages }

fn refusal_of(entries: Entries) -> Text {
  _ = entries.read().new_study(1) catch refused { return refused.reason }
  "accepted"
}

// A table of the three required columns, from rows of an age, a survival and the eggs.
fn table_of(rows: [Str]) -> Text { "age,survival_percent,eggs\n{rows.join("\n")}" }

test "a new population has what was entered, and the usual protections" {
  study =
    Entries { ..north_entries(), name: " Cove\u{a0}", adults_today: " 1,200" }.read().new_study(7)
  expect study.own.map(it => (it.id, it.name, it.adult_age, it.oldest)) == some((7, "Cove", 25, 80))
  expect study.adults_today == 1200
  expect study.plan.map(it => (it.youngest, it.oldest, it.maximum, it.effort))
    == [(0, 0, 50, 0), (25, 80, 50, 0), (1, 24, 50, 0)]
}

test "each field is refused with its reason" {
  north = north_entries()
  for name in [" ", "a".repeat(41)] {
    expect refusal_of(Entries { ..north, name }) == "Enter a name of 1 to 40 characters."
  }

  expect refusal_of(Entries { ..north, name: " green " })
    == "“Green” is a species’ name. Choose another."
  for adult_age in ["", "1", "81", "151", "25.0", "-25"] {
    expect refusal_of(Entries { ..north, adult_age })
      == "Adult age: Enter a whole number from 2 to the oldest age, 80."
  }

  for adults_today in ["", "0", "10000001", "6,00", "600.0"] {
    expect refusal_of(Entries { ..north, adults_today }).starts_with("Adult females today:")
  }

  for adult_age in ["2", "80"] {
    expect refusal_of(Entries { ..north, adult_age }) == "accepted"
  }
}

test "a table whose ages can't be settled is refused with the reason" {
  (rows, reason) = each(
    (["0,50,", "1,50,0", "80,50,0"][..], "no hatchling lives to lay an egg."),
    (["0,50,", "1,50,0", "9,0,", "10,,0", "80,50,900"][..], "no hatchling lives to lay an egg."),
    (["0,50,", "1,50,9", "24,0,", "80,50,9"][..], "no hatchling lives to be an adult."),
    (["0,100,", "1,1,1000", "80,1,0"][..], "adults would be under 1 in 10³⁰ of the turtles."),
  )
  expect refusal_of(Entries { ..north_entries(), table: table_of(rows) })
    == "On the best estimates, {reason}"
}

fn expect_steady_change(study: Study) {
  best = Forecast(study, []).best
  expect (best.adults[0] / F64(study.adults_today) - 1.0).abs() < 1e-9
  for year in 0..100 {
    // A float loses its digits as it nears 1e-308.
    if best.adults[year + 1] < 1e-290 { break }
    excess = best.adults[year + 1] / best.adults[year] / best.factor - 1.0

    // A near tie is given the slowest decline there is, though it may really grow within its bound.
    is_near_tie = 1.0 - 1e-15 < best.factor < 1.0
    expect -1e-9 < excess < (if is_near_tie { 0.0026 } else { 1e-9 })
  }
}

// However the curves are pulled afterward, no figure is lost to an overflow.
fn expect_finite_figures(study: Study) {
  oldest = study.subject().oldest()
  boom = Study {
    ..study,
    survival: curve.curve_of([(0, 0, 1000, 1000), (oldest, 0, 1000, 1000)]),
    breeding: curve.curve_of([(1, 0, 0, 1000), (oldest, 0, 0, 1000)]),
  }

  outlook = Forecast(boom, [])
  for future in [outlook.low, outlook.best, outlook.high] {
    expect future.females.all(year => year.all(count => count.is_finite() and count >= 0.0))
  }

  shares = Measure.share.read(study.life(:best), stages(study.subject())) else panic("it breeds")
  expect (shares.by_stage.sum() - 100.0).abs() < 1e-6
}

test "the most lopsided lives settle too" {
  (adult_age, rows) = each(
    ("100", ["0,0.1,", "1,100,1", "2,,0", "100,100,0"][..]),
    ("2", ["0,0.1,", "1,100,1", "2,,0", "100,100,0"][..]),
    ("100", ["0,0.1,", "1,0.1,0", "99,,0", "100,0.1,1"][..]),
    ("11", ["0,100,", "1,100,1000", "100,100,1000"][..]),
    ("5", ["0,100,", "1,100,0", "4,,0", "5,0,1000"][..]),
  )
  study = Entries { name: "Odd", adult_age, adults_today: "10000000", table: table_of(rows) }.read()
    .new_study(1)
  expect_steady_change(study)
  expect_finite_figures(study)
}

type Oldest = Int where 5 <= it <= 100

test "just after settling, with no plan, the adults change by the growth rate every year" (
  oldest: Oldest,
  places: (u8, u8),
  survival: [Level; 4],
  eggs: [Level; 2],
  adults_today: Adults,
) {
  set_time_limit(120s)
  (middle, adult_age) = (2 + Int(places.0) % (oldest - 2), 2 + Int(places.1) % (oldest - 1))
  curves = Curves {
    survival: curve.curve_of(List.filled_by(4, i => {
      ([0, 1, middle, oldest][i], 0, survival[i], 1000)
    })),
    breeding: curve.curve_of([
      (1, 0, 0, 0),
      (middle, 0, eggs[0], 1000),
      (oldest, 0, eggs[1], 1000),
    ]),
  }

  study = Details { name: "Any", adult_age, adults_today, curves }.new_study(1) catch refused {
    // This follows one egg, to see that the reason is true.
    life = curves.life(:best)
    last_reached = life.find_where(rates => rates.survival == 0) else oldest
    lays = life[..last_reached + 1].any(rates => rates.eggs > 0)
    expect refused.reason.contains("lives to lay") == not lays
    expect refused.reason.contains("lives to be an adult") == (lays and last_reached < adult_age)
    return
  }

  expect_steady_change(study)
  expect_finite_figures(study)
}
