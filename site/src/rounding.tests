import ./curve { curve_of }
import ./life_table { Rates, replaces_itself }
import ./lineage { Lineage }
import ./need { need_alone }
import ./study { Study }

// The female eggs that each one leaves, in floating point, with a share of all deaths prevented.
fn daughters_per_egg(life: LifeTable, prevented: F64 = 0.0) -> F64 {
  var alive = 1.0, daughters = 0.0
  for rates in life {
    daughters += alive * F64(rates.eggs) / 2000.0
    alive *= 1.0 - (1.0 - F64(rates.survival) / 1e9) * (1.0 - prevented)
  }

  daughters
}

test "a life table can come close to the bound of 1.00125, and still count as a decline" {
  // Few turtles hatch, each lays many eggs, and every year rounds nearly a whole one away.
  life: LifeTable = [Rates { survival: 29_000, eggs: 0 }]
    + List.filled(70, Rates { survival: 999_999_000, eggs: 986_395 })
  expect not replaces_itself(life) and daughters_per_egg(life).to_fixed(5) == "1.00116"
}

test "with an oldest age of 100, a decline can come close to the bound of 1.0026" {
  life: LifeTable = [Rates { survival: 21_000, eggs: 0 }]
    + List.filled(100, Rates { survival: 999_999_000, eggs: 954_631 })
  expect not replaces_itself(life) and daughters_per_egg(life).to_fixed(4) == "1.0023"
}

test "under a plan, a near tie that falls short still counts as a decline" {
  // The eggs' survival is 10,098.01 millionths, and 10,099 would be enough.
  life: LifeTable = [Rates { survival: 99_000, eggs: 0 }, Rates { survival: 0, eggs: 198_040 }]
  plan = [Protection { id: 0, name: "", youngest: 0, oldest: 1, maximum: 1, effort: 1 }]
  expect not replaces_itself(protected(life, plan))
  expect daughters_per_egg(life, prevented: 0.01).to_fixed(4) == "0.9999"
}

test "a plan that falls short by less than a billionth of the eggs doesn't halt a decline" {
  // The eggs' survival is 10,098,969.31 billionths, and 10,098,970 would be enough.
  life: LifeTable = [Rates { survival: 99_969, eggs: 0 }, Rates { survival: 0, eggs: 198_040 }]
  plan = [Protection { id: 0, name: "", youngest: 0, oldest: 1, maximum: 1, effort: 1 }]
  expect not replaces_itself(protected(life, plan))
  expect daughters_per_egg(life, prevented: 0.01).to_fixed(8) == "0.99999994"
}

test "a life table's own rounding can turn a wider margin into a decline" {
  // The eggs rise by a fifty-third each year, which the table rounds down to a thousandth.
  survival = curve_of([(0, 984, 984, 984), (1, 910, 910, 910), (54, 910, 910, 910)])
  breeding = curve_of([(1, 0, 0, 0), (54, 1, 1, 1)])
  study = Study(:loggerhead).with_curve(:survival, survival).with_curve(:breeding, breeding)
  expect not replaces_itself(study.life(:best))

  eggs = List.filled_by(54, years => 0.984 * (0.91).powi(years) * F64(years) / 53.0)
  expect (eggs.sum() / 2.0).to_fixed(4) == "1.0023"
}

test "a protection that leaves more than 1.00125 isn't called insufficient" {
  // It saves 1% at two ages that almost nobody survives, where its rounding counts the most.
  young = [1000, 1000, 295_000_000].map(survival => Rates { survival, eggs: 0 })
  life: LifeTable = young + List.filled(68, Rates { survival: 999_999_000, eggs: 998_142 })
  nests = Protection { id: 0, name: "", youngest: 0, oldest: 1, maximum: 1 }

  // In exact fractions, that leaves 1.0013 female eggs for each.
  expect need_alone(Lineage { life, oldest_today: 70 }, nests) == :at_least(1)
}
