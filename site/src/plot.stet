// Where things go on a chart. Every position is a percentage of the plot's width or height, so a
// chart fits any screen without being measured.

pub data Spot { across: F64, up: F64 }
pub data Tick { key label: Text, at: F64 }

// What runs off the top is cut off by the plot. This only keeps the numbers small.
const highest = 1000.0

// An SVG path through the spots, for a view box of 100 by 100.
pub fn line(spots: [Spot]) -> Text {
  corners = spots.map(spot => {
    "{spot.across.to_fixed(2)},{(100.0 - min(spot.up, highest)).to_fixed(2)}"
  })

  "M{corners.join(" ")}"
}

// A path around the area between two lines.
pub fn band(lower: [Spot], upper: [Spot]) -> Text { "{line(upper.reversed() + lower)}Z" }

test "a path measures down from the top, and a band goes back along its upper line" {
  lower = [Spot { across: 0.0, up: 10.0 }, Spot { across: 100.0, up: 20.0 }]
  upper = [Spot { across: 0.0, up: 30.0 }, Spot { across: 100.0, up: 1e200 }]
  expect line(lower) == "M0.00,90.00 100.00,80.00"
  expect band(lower, upper) == "M100.00,-900.00 0.00,70.00 0.00,90.00 100.00,80.00Z"
}

// An axis that runs from zero in round steps.
pub data Scale { step: F64, steps: Int }

// The scale of at most five steps that just reaches `largest`.
pub fn Scale.reaching(largest: F64) -> Scale {
  require largest > 0.0

  magnitude = (10.0).pow((largest / 5.0).log10().floor())
  multiple = [1.0, 2.0, 5.0].first_where(it => it * magnitude * 5.0 >= largest) else 10.0
  step = multiple * magnitude
  Scale { step, steps: (largest / step).ceil().to_int_clamped() }
}

expect Scale.reaching(4400.0) == Scale { step: 1000.0, steps: 5 }
expect Scale.reaching(5001.0) == Scale { step: 2000.0, steps: 3 }
expect Scale.reaching(230.0) == Scale { step: 50.0, steps: 5 }

pub fn Scale.top(self) -> F64 { @step * F64(@steps) }
pub fn Scale.up(self, value: F64) -> F64 { value / @top() * 100.0 }

pub fn Scale.ticks(self, label: fn(F64) -> Text) -> List<Tick> {
  List.filled_by(@steps + 1, i => Tick { label: label(@step * F64(i)), at: @up(@step * F64(i)) })
}

// A round number, as short as it can be for an axis.
pub fn short(number: F64) -> Text {
  if number >= 1e6 { return "{(number / 1e6).round_to(2)}M".replace(".0M", "M") }
  if number >= 1e3 { return "{(number / 1e3).round_to(2)}k".replace(".0k", "k") }
  text = "{number.round_to(3)}"
  text.strip_suffix(".0") else text
}

expect [0.0, 0.1 * 3.0, 50.0, 1500.0, 20_000.0, 3e6].map(short)
  == ["0", "0.3", "50", "1.5k", "20k", "3M"]
