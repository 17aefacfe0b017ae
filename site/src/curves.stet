// The two curves of one life, and the mix of ages that they settle into.
import json { Json }
import ./curve { Age, Curve, Estimate }
import ./growth { growth_factor, settled_mix }
import ./life_table { LifeTable, Rates }
import ./population { count_from }

// A survival curve's height is in millionths, and a life table's chances are in billionths.
const billionths_per_step = 1000

// With a smaller share of adults than this, a float couldn't hold the number of today's young.
const least_adult_share = 1e-290

pub data Curves { survival: Curve, breeding: Curve } where span_one_life(survival, breeding)

pub fn span_one_life(survival: Curve, breeding: Curve) -> Bool {
  survival.first_age() == 0
    and breeding.first_age() == 1
    and breeding.last_age() == survival.last_age()
}

// Only those that today's ages came from are saved like this, since saved_study.stet writes out a
// study's present ones. The names differ, because damaged studies are counted by "survival".
pub Curves is Json {
  survival as "past_survival"
  breeding as "past_breeding"
}

pub fn Curves.oldest(self) -> Age { @survival.last_age() }

pub type CurveKind = survival | breeding

pub table accepted_level(kind: CurveKind) -> Str {
  :survival => "Enter a percentage from 0 to 100, with one decimal place at most."
  :breeding => "Enter a whole number of eggs from 0 to 1,000."
}

pub fn Curves.curve(self, kind: CurveKind) -> Curve {
  match kind {
    :survival => @survival
    :breeding => @breeding
  }
}

pub fn Curves.life(self, estimate: Estimate) -> LifeTable {
  claim result.size == @oldest() + 1 and result[0].eggs == 0
  claim every age in 0..result.size {
    result[age].survival == @survival.height(age, estimate) * 1000
  }

  claim every age in 1..result.size { result[age].eggs == @breeding.height(age, estimate) }

  List.filled_by(@oldest() + 1, age => Rates {
    survival: @survival.height(age, estimate) * billionths_per_step,
    eggs: if age == 0 { 0 } else { @breeding.height(age, estimate) },
  })
}

// Why some curves give no mix of ages that could be scaled to a number of adults.
pub type Unsettled = none_lays | no_adults | too_few_adults

pub table unsettled_in_words(reason: Unsettled) -> Str {
  :none_lays      => "On the best estimates, no hatchling lives to lay an egg."
  :no_adults      => "On the best estimates, no hatchling lives to be an adult."
  :too_few_adults => "On the best estimates, too few hatchlings live to be adults: under 1 turtle in 10²⁹⁰."
}

// It's none if the best estimates settle into a mix that has adults.
pub fn Curves.why_unsettled(self, adult_age: Age) -> Unsettled? {
  require adult_age <= @oldest()

  life = @life(:best)
  if growth_factor(life) == 0.0 { return :none_lays }
  if life[..adult_age].any(rates => rates.survival == 0) { return :no_adults }
  mix = settled_mix(life)
  if count_from(mix, adult_age) < mix.sum() * least_adult_share { return :too_few_adults }
  none
}
