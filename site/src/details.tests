import ./curve { Level }
import ./forecast { Forecast }
import ./helpers { north_beach, north_entries, own_study }
import ./measures { Measure, stages }
import ./population { most_eggs_counted }

fn refusal_of(entries: Entries) -> Text {
  _ = entries.read().new_study(1) catch refused { return refused.reason }
  "accepted"
}

// A table of the three required columns, from rows of an age, a survival and the eggs.
fn table_of(rows: [Str]) -> Text { "age,survival_percent,eggs\n{rows.join("\n")}" }

test "a new population has what was entered, and the usual protections" {
  study =
    Entries { ..north_entries(), name: " Cove\u{a0}", adults_today: " 1,200" }.read().new_study(7)
  expect study.subject.population().map(it => (it.id, it.name, it.adult_age, it.oldest))
    == some((7, "Cove", 25, 80))
  expect study.adults_today == 1200
  expect study.plan.map(it => (it.youngest, it.oldest, it.maximum, it.effort))
    == [(0, 0, 50, 0), (25, 80, 50, 0), (1, 24, 50, 0)]
}

test "each field is refused with its reason" {
  north = north_entries()
  for name in [" ", "a".repeat(41)] {
    expect refusal_of(Entries { ..north, name }) == "Enter a name of 1 to 40 characters."
  }

  expect refusal_of(Entries { ..north, name: " green " })
    == "“Green” is a species’ name. Choose another."
  for adult_age in ["", "1", "81", "151", "25.0", "-25"] {
    expect refusal_of(Entries { ..north, adult_age })
      == "Adult age: Enter a whole number from 2 to the oldest age, 80."
  }

  for adults_today in ["", "0", "10000001", "6,00", "600.0"] {
    expect refusal_of(Entries { ..north, adults_today }).starts_with("Adult females today:")
  }

  for adult_age in ["2", "80"] {
    expect refusal_of(Entries { ..north, adult_age }) == "accepted"
  }
}

test "a table whose ages can't be settled is refused with the reason" {
  (rows, reason) = each(
    (["0,50,", "1,50,0", "80,50,0"][..], "no hatchling lives to lay an egg."),
    (["0,50,", "1,50,0", "9,0,", "10,,0", "80,50,900"][..], "no hatchling lives to lay an egg."),
    (["0,50,", "1,50,9", "24,0,", "80,50,9"][..], "no hatchling lives to be an adult."),
  )
  expect refusal_of(Entries { ..north_entries(), table: table_of(rows) })
    == "On the best estimates, {reason}"
}

test "a table is refused if its young would be too many for a float" {
  table = table_of(["0,100,", "1,0.1,1000", "80,0.1,0"])
  expect refusal_of(Entries { ..north_entries(), adult_age: "80", table })
    .contains("too few hatchlings live to be adults")
}

fn expect_steady_change(study: Study) {
  best = Forecast(study, []).best
  expect (best.adults[0] / F64(study.adults_today) - 1.0).abs() < 1e-9
  for year in 0..100 {
    // A float loses its digits as it nears 1e-308.
    if best.adults[year + 1] < 1e-290 { break }

    // Adults that come of more eggs than are counted are only said to be over a trillion.
    hatched = year + 1 - study.subject.adult_age()
    if hatched >= 0 and best.females[hatched][0] == most_eggs_counted {
      expect best.adults[year + 1..].all(adults => adults >= 1e12)
      break
    }

    excess = best.adults[year + 1] / best.adults[year] / best.factor - 1.0

    // A near tie is given the slowest decline there is, though it may really grow within its bound.
    is_near_tie = 1.0 - 1e-15 < best.factor < 1.0
    expect -1e-9 < excess < (if is_near_tie { 0.0026 } else { 1e-9 })
  }
}

// However the curves are pulled afterward, no figure is lost to an overflow.
fn expect_finite_figures(study: Study) {
  oldest = study.subject.oldest()
  boom = study
    .with_curve(:survival, curve.curve_of([(0, 0, 1000, 1000), (oldest, 0, 1000, 1000)]))
    .with_curve(:breeding, curve.curve_of([(1, 0, 0, 1000), (oldest, 0, 0, 1000)]))

  outlook = Forecast(boom, [])
  for future in [outlook.low, outlook.best, outlook.high] {
    expect future.females.all(year => year.all(count => count.is_finite() and count >= 0.0))
  }

  shares = Measure.share.read(study.life(:best), stages(study.subject)) else panic("it breeds")
  expect (shares.by_stage.sum() - 100.0).abs() < 1e-6
}

test "the most lopsided lives settle too" {
  (adult_age, rows) = each(
    ("100", ["0,0.1,", "1,100,1", "2,,0", "100,100,0"][..]),
    ("2", ["0,0.1,", "1,100,1", "2,,0", "100,100,0"][..]),
    ("100", ["0,0.1,", "1,0.1,0", "99,,0", "100,0.1,1"][..]),
    ("11", ["0,100,", "1,100,1000", "100,100,1000"][..]),
    ("50", ["0,100,", "1,100,1000", "100,100,1000"][..]),
    ("100", ["0,100,", "1,100,1000", "100,100,1000"][..]),
    ("50", ["0,100,", "1,0.1,1000", "100,0.1,0"][..]),
    ("5", ["0,100,", "1,100,0", "4,,0", "5,0,1000"][..]),
  )
  study = Entries { name: "Odd", adult_age, adults_today: "10000000", table: table_of(rows) }.read()
    .new_study(1)
  expect_steady_change(study)
  expect_finite_figures(study)
}

type Oldest = Int where 5 <= it <= 100

test "just after settling, with no plan, the adults change by the growth rate every year" (
  oldest: Oldest,
  places: (u8, u8),
  survival: [Level; 4],
  eggs: [Level; 2],
  adults_today: Adults,
) {
  set_time_limit(120s)
  (middle, adult_age) = (2 + Int(places.0) % (oldest - 2), 2 + Int(places.1) % (oldest - 1))
  curves = Curves {
    survival: curve.curve_of(List.filled_by(4, i => {
      ([0, 1, middle, oldest][i], 0, survival[i], 1000)
    })),
    breeding: curve.curve_of([
      (1, 0, 0, 0),
      (middle, 0, eggs[0], 1000),
      (oldest, 0, eggs[1], 1000),
    ]),
  }

  study = Details { name: "Any", adult_age, adults_today, curves }.new_study(1) catch refused {
    // This follows one egg, to see that the reason is true.
    life = curves.life(:best)
    last_reached = life.find_where(rates => rates.survival == 0) else oldest
    lays = life[..last_reached + 1].any(rates => rates.eggs > 0)
    expect refused.reason.contains("lives to lay") == not lays
    expect refused.reason.contains("lives to be an adult") == (lays and last_reached < adult_age)
    return
  }

  expect_steady_change(study)
  expect_finite_figures(study)
}

fn spans(plan: [Protection]) -> List<(Int, Int)> { plan.map(it => (it.youngest, it.oldest)) }

fn with_oldest(study: Study, oldest: Int) -> Study {
  Entries { ..north_entries(), table: north_beach.replace("\n80,", "\n{oldest},") }.read()
    .applied_to(study)
}

test "a protection that reached the oldest age still does, and the others keep their ages" {
  boats = Protection { id: 3, name: "Boats", youngest: 40, oldest: 79, maximum: 30, effort: 20 }
  study = own_study(1, "North beach").with_protection(boats)
  expect spans(with_oldest(study, 100).plan) == [(0, 0), (25, 100), (1, 24), (40, 79)]
  expect spans(with_oldest(study, 40).plan) == [(0, 0), (25, 40), (1, 24), (40, 40)]
  expect with_oldest(study, 40).plan[3] == Protection { ..boats, oldest: 40 }
  expect with_oldest(study, 39) fails Refusal { .. }
}

test "a new adult age keeps today's mix and the protections, unless it leaves no adults" {
  table = table_of(["0,50,", "1,90,50", "30,0,", "80,90,50"])
  study = Entries { ..north_entries(), table }.read().new_study(1)

  // Now they live past 30, but none of today's turtles did.
  pulled = study.with_curve(:survival, own_study(1, "Cove").curves.survival)
  changed = Details { ..details_of(pulled), adult_age: 30 }.applied_to(pulled)
  expect changed.settled_from == study.settled_from and changed.plan == study.plan
  expect (changed.today()[30] - 600.0).abs() < 1e-9
  _ = Details { ..details_of(pulled), adult_age: 31 }.applied_to(pulled) catch refused {
    expect refused.reason.starts_with("An adult age of 31 leaves no adults today")
    return
  }

  panic("it was accepted")
}

test "curves that were pulled until none lays can be renamed, but not edited to stay so" {
  barren = own_study(1, "Cove").with_curve(:breeding, curve.curve_of([(1, 0, 0, 0), (80, 0, 0, 0)]))
  entries = details_of(barren).entries()
  expect Entries { ..entries, name: "Bay" }.read().applied_to(barren).today() == barren.today()
  expect Entries { ..entries, table: entries.table.replace("0,20,", "0,21,") }.read()
    .applied_to(barren) fails Refusal { .. }
}
