// Three ways to ask how much each age matters.
import ./assessment { factor_alone }
import ./curve { Age }
import ./growth { contributions, growth_factor }
import ./life_table { LifeTable }
import ./protection { Protection }
import ./subject { Subject }

pub table Measure | label: Str {
  share           | "Share of growth"
  gain            | "Gain from protecting"
  worth           | "Worth of one turtle"
}

// The gain is that from preventing this percentage of the deaths.
pub const trial_effort = 10

pub data Stage { key name: Text, youngest: Age, oldest: Age }

pub fn stages(subject: Subject) -> List<Stage> {
  (adult_age, oldest) = (subject.adult_age(), subject.oldest())
  [
    Stage { name: "Eggs and hatchlings", youngest: 0, oldest: 0 },
    stage_of("Young", 1, adult_age - 1),
    stage_of("Adults", adult_age, oldest),
  ]
}

fn stage_of(name: Str, youngest: Age, oldest: Age) -> Stage {
  ages = if youngest == oldest { "age {oldest}" } else { "{youngest}–{oldest}" }
  Stage { name: "{name}, {ages}", youngest, oldest }
}

// A share is in percent, a gain is in percentage points of yearly growth, and a worth is in eggs.
pub data Readings { by_age: List<F64>, by_stage: List<F64> }

// A stage's share and gain are for all its ages together, and its worth is that of its best age.
// There are no readings if no turtle lives to lay an egg, but for a gain that would let one.
pub fn Measure.read(self, life: LifeTable, groups: [Stage]) -> Readings? {
  match self {
    :share => {
      shares = (try contributions(life)).map(age => age.share * 100.0)
      Readings { by_age: shares, by_stage: groups.map(stage => stage.slice(shares).sum()) }
    }
    :gain => {
      factor = growth_factor(life)
      by_stage = groups.map(stage => gain(life, factor, stage.youngest, stage.oldest))
      if factor == 0.0 and by_stage.all(points => points == 0.0) { return none }
      Readings { by_age: List.filled_by(life.size, age => gain(life, factor, age, age)), by_stage }
    }
    :worth => {
      worths = (try contributions(life)).map(age => age.worth)
      Readings { by_age: worths, by_stage: groups.map(stage => stage.slice(worths).max() else 0.0) }
    }
  }
}

fn Stage.slice(self, by_age: [F64]) -> [F64] { by_age[@youngest..@oldest + 1] }

fn gain(life: LifeTable, factor: F64, youngest: Age, oldest: Age) -> F64 {
  trial = Protection { id: 0, name: "", youngest, oldest, maximum: trial_effort }
  (factor_alone(life, trial, trial_effort) - factor) * 100.0
}
