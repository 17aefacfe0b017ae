// What a study is of: one of the species, or a team's own population.
import json { Json }
import unicode
import ./curve { Age }
import ./species { Species }

pub const longest_name = 40
pub const shortest_life = 5
pub const longest_life = 100

// A name can change, so a population is known by this. None is ever used again after a deletion.
pub type PopulationId = Int

pub data OwnPopulation { id: PopulationId, name: Text, adult_age: Age, oldest: Age }
  where name_problem(name) is none
    and shortest_life <= oldest <= longest_life
    and 2 <= adult_age <= oldest

// In damaged text, this name has to be told from a protection's.
pub OwnPopulation is Json { name as "population" }

pub type Subject = species(Species) | own(OwnPopulation)

// Tells one study from another, however either is changed.
pub type Key = species(Species) | own(PopulationId)

pub fn Subject.key(self) -> Key {
  match self {
    :species(species) => :species(species)
    :own(population) => :own(population.id)
  }
}

// It's none for a species.
pub fn Subject.population(self) -> OwnPopulation? {
  if self is :own(population) { population } else { none }
}

pub fn Subject.label(self) -> Str {
  match self {
    :species(species) => species.label
    :own(population) => population.name
  }
}

pub fn Subject.adult_age(self) -> Age {
  match self {
    :species(species) => species.adult_age
    :own(population) => population.adult_age
  }
}

pub fn Subject.oldest(self) -> Age {
  match self {
    :species(species) => species.oldest
    :own(population) => population.oldest
  }
}

// Keyboards differ in which apostrophe they type, and Kemp’s ridley has a curly one.
pub fn name_key(name: Str) -> Text { unicode.name_key(name.replace("’", "'")) }

// What's wrong with a population's name, whatever the other populations are called.
pub fn name_problem(name: Str) -> Text? {
  if name != unicode.trim(name) or not (1 <= name.char_count() <= longest_name) {
    return "Enter a name of 1 to {longest_name} characters."
  }

  taken = try Species.all.first_where(species => name_key(species.label) == name_key(name))
  "“{taken.label}” is a species’ name. Choose another."
}

expect ["a", "Greens", "é".repeat(40)].all(name => name_problem(name) is none)

expect ["", " a", "é".repeat(41), "gREEN", "kemp's ridley"].all(
  name => name_problem(name) is not none
)
