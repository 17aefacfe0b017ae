// Where things go on a chart. Every position is a percentage of the plot's width or height, so a
// chart fits any screen without being measured.

pub data Spot { across: F64, up: F64 }
pub data Tick { key label: Text, at: F64 }

// What runs off the top is cut off by the plot. This only keeps the numbers small.
const highest = 1000.0

// An SVG path through the spots, for a view box of 100 by 100.
pub fn line(spots: [Spot]) -> Text {
  corners = spots.map(spot => {
    "{spot.across.to_fixed(2)},{(100.0 - min(spot.up, highest)).to_fixed(2)}"
  })

  "M{corners.join(" ")}"
}

// A path around the area between two lines.
pub fn band(lower: [Spot], upper: [Spot]) -> Text { "{line(upper.reversed() + lower)}Z" }

test "a path measures down from the top, and a band goes back along its upper line" {
  lower = [Spot { across: 0.0, up: 10.0 }, Spot { across: 100.0, up: 20.0 }]
  upper = [Spot { across: 0.0, up: 30.0 }, Spot { across: 100.0, up: 1e200 }]
  expect line(lower) == "M0.00,90.00 100.00,80.00"
  expect band(lower, upper) == "M100.00,-900.00 0.00,70.00 0.00,90.00 100.00,80.00Z"
}

// An axis in round steps, which runs from `first` of them to `last`.
pub data Scale { step: F64, first: Int = 0, last: Int }

// The scale of about five steps that just holds both numbers.
pub fn Scale.spanning(smallest: F64, largest: F64) -> Scale {
  require smallest < largest

  span = largest - smallest
  magnitude = (10.0).pow((span / 5.0).log10().floor())
  multiple = [1.0, 2.0, 5.0].first_where(it => it * magnitude * 5.0 >= span) else 10.0
  step = multiple * magnitude
  (first, last) = ((smallest / step).floor(), (largest / step).ceil())
  Scale { step, first: first.to_int_clamped(), last: last.to_int_clamped() }
}

pub fn Scale.reaching(largest: F64) -> Scale { Scale.spanning(0.0, largest) }

expect Scale.reaching(4400.0) == Scale { step: 1000.0, last: 5 }
expect Scale.reaching(5001.0) == Scale { step: 2000.0, last: 3 }
expect Scale.reaching(230.0) == Scale { step: 50.0, last: 5 }
expect Scale.spanning(-3.6, 2.5) == Scale { step: 2.0, first: -2, last: 2 }

pub fn Scale.top(self) -> F64 { @step * F64(@last) }

pub fn Scale.up(self, value: F64) -> F64 {
  (value / @step - F64(@first)) / F64(@last - @first) * 100.0
}

pub fn Scale.ticks(self, label: fn(F64) -> Text) -> List<Tick> {
  values = List.filled_by(@last - @first + 1, i => @step * F64(@first + i))
  values.map(value => Tick { label: label(value), at: @up(value) })
}

// An axis that runs from ten to the power of `first`, to ten to the power of `last`.
pub data LogScale { first: Int, last: Int } where first < last

// Whatever is too small for the scale lies along its bottom.
pub fn LogScale.up(self, value: F64) -> F64 {
  max(value.log10() - F64(@first), 0.0) / F64(@last - @first) * 100.0
}

expect [0.0, 0.5, 100.0, 1e4].map(value => LogScale { first: 0, last: 4 }.up(value))
  == [0.0, 0.0, 50.0, 100.0]

// There are at most four ticks, which count down from the top.
pub fn LogScale.ticks(self, label: fn(F64) -> Text) -> List<Tick> {
  stride = (@last - @first) / 4 + 1
  values = List.filled_by((@last - @first) / stride + 1, i => (10.0).powi(@last - i * stride))
  values.map(value => Tick { label: label(value), at: @up(value) })
}

// A round number, as short as it can be for an axis.
pub fn short(number: F64) -> Text {
  for (size, letter) in [(1e12, "T"), (1e9, "B"), (1e6, "M"), (1e3, "k")] {
    if number >= size { return "{without_zeros(number / size)}{letter}" }
  }

  without_zeros(number)
}

fn without_zeros(number: F64) -> Text {
  text = "{number.round_to(4)}"
  text.strip_suffix(".0") else text
}

expect [0.0, 0.1 * 3.0, 50.0, 1500.0, 20_000.0, 3e6, 1e12].map(short)
  == ["0", "0.3", "50", "1.5k", "20k", "3M", "1T"]
