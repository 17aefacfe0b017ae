// The species to start from. Their numbers are made up to resemble each one's way of life, and
// aren't field data.
import json { Json }
import ./curve { Age, Curve, curve_of }
import ./curves { Curves }
import ./protection { Percent, Protection }

pub type Adults = Int where 1 <= it <= 10_000_000

pub const accepted_adults = "Enter a whole number from 1 to 10,000,000."

pub table Species | label: Str      | adult_age: Age | oldest: Age | adults: Adults {
  loggerhead      | "Loggerhead"    | 22             | 54          | 4000
  green           | "Green"         | 28             | 70          | 9000
  ridley          | "Kemp’s ridley" | 12             | 36          | 5500
  leatherback     | "Leatherback"   | 16             | 45          | 1200
}

pub Species is Json

pub table story(species: Species) -> Str {
  :loggerhead  => "Their nests already do well, but trawls drown the adults."
  :green       => "They live long and lose few adults, but most of their eggs are taken."
  :ridley      => "They mature young, so a little help at any age goes a long way."
  :leatherback => "They’re losing eggs, young and adults all at once."
}

pub fn Species.curves(self) -> Curves { Curves { survival: @survival(), breeding: @breeding() } }

fn Species.survival(self) -> Curve {
  match self {
    :loggerhead => curve_of([
      (0, 400, 450, 500), (1, 670, 700, 730), (8, 735, 750, 765), (16, 775, 790, 805),
      (24, 790, 810, 830), (38, 810, 830, 850), (54, 760, 800, 840),
    ])
    :green => curve_of([
      (0, 100, 130, 160), (1, 690, 720, 750), (9, 800, 815, 830), (19, 850, 865, 880),
      (30, 905, 920, 935), (50, 915, 930, 945), (70, 860, 890, 920),
    ])
    :ridley => curve_of([
      (0, 150, 180, 210), (1, 380, 420, 460), (4, 640, 670, 700), (8, 760, 780, 800),
      (14, 830, 850, 870), (25, 840, 860, 880), (36, 780, 820, 860),
    ])
    :leatherback => curve_of([
      (0, 70, 90, 110), (1, 400, 440, 480), (5, 700, 720, 740), (11, 780, 800, 820),
      (18, 780, 800, 820), (31, 790, 810, 830), (45, 740, 780, 820),
    ])
  }
}

fn Species.breeding(self) -> Curve {
  match self {
    :loggerhead => curve_of([
      (1, 0, 0, 0), (21, 0, 0, 0), (27, 120, 140, 160), (40, 140, 170, 200), (54, 120, 160, 200),
    ])
    :green => curve_of([
      (1, 0, 0, 0), (27, 0, 0, 0), (36, 120, 140, 160), (52, 150, 180, 210), (70, 130, 170, 210),
    ])
    :ridley => curve_of([
      (1, 0, 0, 0), (11, 0, 0, 0), (16, 100, 120, 140), (26, 110, 135, 160), (36, 95, 125, 155),
    ])
    :leatherback => curve_of([
      (1, 0, 0, 0), (15, 0, 0, 0), (21, 110, 130, 150), (33, 120, 145, 170), (45, 105, 135, 165),
    ])
  }
}

pub fn Species.protections(self) -> List<Protection> {
  match self {
    :loggerhead => usual_protections(8, @adult_age, @oldest, nests: 90, nets: 90, grounds: 35)
    :green => usual_protections(5, @adult_age, @oldest, nests: 60, nets: 40, grounds: 10)
    :ridley => usual_protections(2, @adult_age, @oldest, nests: 50, nets: 70, grounds: 30)
    :leatherback => usual_protections(5, @adult_age, @oldest, nests: 25, nets: 60, grounds: 25)
  }
}

// The young reach the coastal feeding grounds at `coastal_age`, and stay until they're adults. The
// last three are the protections' maximums.
pub fn usual_protections(
  coastal_age: Age,
  adult_age: Age,
  oldest: Age,
  nests: Percent = 50,
  nets: Percent = 50,
  grounds: Percent = 50,
) -> List<Protection> {
  [
    Protection { id: 0, name: "Guard the nests", youngest: 0, oldest: 0, maximum: nests },
    Protection {
      id: 1,
      name: "Keep adults out of nets",
      youngest: adult_age,
      oldest,
      maximum: nets,
    },
    Protection {
      id: 2,
      name: "Protect feeding grounds",
      youngest: coastal_age,
      oldest: adult_age - 1,
      maximum: grounds,
    },
  ]
}
