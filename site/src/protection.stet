// A protection prevents a share of the deaths in a range of ages, in the years that it's in force.
import json { Json }
import ./curve { Age }
import ./life_table { Chance, certain }
import ./years { Years }

pub type Percent = Int where 0 <= it <= 100

pub const percent_in_words = "a whole number from 0 to 100"

// `effort` is the share of deaths that the team plans to prevent, and `maximum` the most it could.
pub data Protection {
  key id: Size,
  name: Text,
  youngest: Age,
  oldest: Age,
  maximum: Percent,
  effort: Percent = 0,
  years: Years = Years {},
} where youngest <= oldest and effort <= maximum

pub Protection is Json

// Those who are saved are rounded down to a billionth, so that rounding never halts a decline.
pub fn Protection.improved(self, survival: Chance, age: Int) -> Chance {
  claim if @youngest <= age <= @oldest { result >= survival } else { result == survival }

  // At its ages, it saves its share of those who would have died, and no more.
  claim if @youngest <= age <= @oldest {
    0 <= (certain - survival) * @effort - (result - survival) * 100 < 100
  }

  if age < @youngest or age > @oldest { return survival }
  survival + (certain - survival) * @effort / 100
}

// A plan that has just this protection, at this effort.
pub fn Protection.alone(self, effort: Percent) -> List<Protection> {
  require effort <= @maximum
  claim result == [Protection { ..self, effort }]

  [Protection { ..self, effort }]
}
