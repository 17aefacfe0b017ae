// The saved studies, and the rules for adding, changing and deleting one.
import json { Json }
import ./damage { Damage }
import ./refusal { Refusal }
import ./study { Study }
import ./subject { Key, OwnPopulation, PopulationId, name_key }

pub const max_populations = 12

// The populations, oldest first, and the species that someone has changed. Each has one study.
// `damage` is what couldn't be read from the text that this shelf came from.
pub data Shelf { studies: List<Study> = [], damage: Damage? = none }

pub Shelf is Json {
  is_saved = true
  skip damage
}

// It's none for a population that isn't there.
pub fn Shelf.study_of(self, key: Key) -> Study? {
  if @studies.first_where(it => it.key() == key) is some(saved) { return saved }
  :species(species) = key else return none
  Study(species)
}

pub fn Shelf.populations(self) -> List<OwnPopulation> {
  @studies.filter_map(study => study.subject.population())
}

// The study that a shared one would replace: its species', or that of the population of its name.
pub fn Shelf.counterpart(self, shared: Study) -> Study? {
  if shared.subject is :own(population) { @named(population.name) } else { @study_of(shared.key()) }
}

// The study of the population that has this name, ignoring case.
fn Shelf.named(self, name: Str) -> Study? { @studies.first_where(it => is_named(it, name)) }

fn is_named(study: Study, name: Str) -> Bool {
  study.subject is :own(population) and name_key(population.name) == name_key(name)
}

fn name_is_taken(name: Str) -> Refusal {
  Refusal { reason: "Another population is called “{name}”." }
}

spec fn have_own_names(studies: [Study]) -> Bool {
  every i, study in studies {
    every j, other in studies {
      if i != j and other.subject is :own(population) { not is_named(study, population.name) }
    }
  }
}

// Adds a new population's study, or fails with a Refusal.
pub fn Shelf.add(edit self, study: Study) {
  require study.subject is :own(_)
  claim @studies == (if fails { old @studies } else { old @studies + [study] })
  claim fails
    == (old @studies.count(it => it.subject is :own(_)) >= 12
      or old @studies.any(it => is_named(it, study.subject.label())))
  claim if have_own_names(old @studies) { have_own_names(@studies) }

  name = study.subject.label()
  if @named(name) is some(other) { fail name_is_taken(other.subject.label()) }
  if @studies.count(it => it.subject is :own(_)) >= max_populations {
    fail Refusal {
      reason: "There’s no room for “{name}”. You can keep {max_populations} populations, so delete one first.",
    }
  }

  @studies.push(study)
}

// Saves a change to a study, or fails with a Refusal. It never brings back a deleted population.
pub fn Shelf.update(edit self, changed: Study) {
  claim if fails { @studies == old @studies } else { @study_of(changed.key()) == changed }
  claim every i, other in old @studies {
    if other.key() != changed.key() { @studies.get(i) == other }
  }

  // It adds no population, and gives none another's name.
  claim @studies.count(it => it.subject is :own(_))
    == old @studies.count(it => it.subject is :own(_))
  claim if have_own_names(old @studies) { have_own_names(@studies) }

  index = @studies.find_where(it => it.key() == changed.key()) else {
    if changed.subject is :own(_) { fail deleted_elsewhere() }
    return @studies.push(changed)
  }

  if changed.subject is :own(population) and not is_named(@studies[index], population.name) {
    if @named(population.name) is some(other) { fail name_is_taken(other.subject.label()) }
  }

  @studies[index] = changed
}

pub fn Shelf.remove(edit self, id: PopulationId) {
  claim @studies == old @studies.filter(it => it.key() != :own(id))

  @studies.retain(it => it.key() != :own(id))
}

pub fn deleted_elsewhere() -> Refusal {
  Refusal { reason: "Another tab has deleted this population." }
}
