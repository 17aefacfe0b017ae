// The saved studies, and how they're read back.
import json { Json }
import ./refusal { Refusal }
import ./species { Species }
import ./study { Study }
import ./subject { Key, OwnPopulation, PopulationId, name_key }

pub const max_populations = 12

// The saved studies that couldn't be read. `populations` of them were of populations, and `count`
// weren't. Each kind is named where that can be told.
pub data Damage { count: Int, species: List<Species>, populations: Int = 0, names: List<Text> = [] }

// The populations, oldest first, and the species that someone has changed. Each has one study.
pub data Shelf { studies: List<Study> = [], damage: Damage? = none }

pub Shelf is Json {
  is_saved = true
  skip damage
}

// It's none for a population that isn't there.
pub fn Shelf.study_of(self, key: Key) -> Study? {
  if @studies.first_where(it => it.key() == key) is some(saved) { return saved }
  :species(species) = key else return none
  Study(species)
}

pub fn Shelf.populations(self) -> List<OwnPopulation> { @studies.filter_map(study => study.own) }

// The study that a shared one would replace: its species', or that of the population of its name.
pub fn Shelf.counterpart(self, shared: Study) -> Study? {
  if shared.own is some(population) { @named(population.name) } else { @study_of(shared.key()) }
}

// The study of the population that has this name, ignoring case.
fn Shelf.named(self, name: Str) -> Study? { @studies.first_where(it => is_named(it, name)) }

fn is_named(study: Study, name: Str) -> Bool {
  study.own is some(population) and name_key(population.name) == name_key(name)
}

fn name_is_taken(name: Str) -> Refusal {
  Refusal { reason: "Another population is called “{name}”." }
}

spec fn have_own_names(studies: [Study]) -> Bool {
  every i, study in studies {
    every j, other in studies {
      if i != j and other.own is some(population) { not is_named(study, population.name) }
    }
  }
}

// Adds a new population's study, or fails with a Refusal.
pub fn Shelf.add(edit self, study: Study) {
  require study.own is not none
  claim @studies == (if fails { old @studies } else { old @studies + [study] })
  claim fails
    == (old @studies.count(it => it.own is not none) >= 12
      or old @studies.any(it => is_named(it, study.subject().label())))
  claim if have_own_names(old @studies) { have_own_names(@studies) }

  name = study.subject().label()
  if @named(name) is some(other) { fail name_is_taken(other.subject().label()) }
  if @studies.count(it => it.own is not none) >= max_populations {
    fail Refusal {
      reason: "There’s no room for “{name}”. You can keep {max_populations} populations, so delete one first.",
    }
  }

  @studies.push(study)
}

// Saves a change to a study, or fails with a Refusal. It never brings back a deleted population.
pub fn Shelf.update(edit self, changed: Study) {
  claim if fails { @studies == old @studies } else { @study_of(changed.key()) == changed }
  claim every i, other in old @studies {
    if other.key() != changed.key() { @studies.get(i) == other }
  }

  // It adds no population, and gives none another's name.
  claim @studies.count(it => it.own is not none) == old @studies.count(it => it.own is not none)
  claim if have_own_names(old @studies) { have_own_names(@studies) }

  index = @studies.find_where(it => it.key() == changed.key()) else {
    if changed.own is not none { fail deleted_elsewhere() }
    return @studies.push(changed)
  }

  if changed.own is some(population) and not is_named(@studies[index], population.name) {
    if @named(population.name) is some(other) { fail name_is_taken(other.subject().label()) }
  }

  @studies[index] = changed
}

pub fn Shelf.remove(edit self, id: PopulationId) {
  claim @studies == old @studies.filter(it => it.key() != :own(id))

  @studies.retain(it => it.key() != :own(id))
}

pub fn deleted_elsewhere() -> Refusal {
  Refusal { reason: "Another tab has deleted this population." }
}

pub fn read_shelf(text: Str) -> Shelf {
  whole = json.decode_saved<Shelf>(text) catch _ { return salvage(text) }

  // A missing list reads as an empty one, and that may be damage too.
  if whole.studies.is_empty() { salvage(text) } else { whole }
}

// Each study is found and read by itself, since damage to one can stop the whole being JSON.
fn salvage(text: Str) -> Shelf {
  var studies = List<Study>(), unread = List<u8>(), at = 0
  while at < text.size {
    if object_at(text, at) is some(object) and json.try_decode<Study>(object) is some(study) {
      studies.push(study)
      at += object.size
    } else {
      unread.push(text[at])
      at += 1
    }
  }

  Shelf { studies, damage: damage_in(unread.utf8_lossy(), studies) }
}

// The text from a brace at `start` to the one that closes it.
fn object_at(text: Str, start: Size) -> Str? {
  if text[start] != '{' { return none }
  var depth = 0, is_quoted = false, is_escaped = false
  for at in start..text.size {
    match text[at] {
      _ if is_escaped => is_escaped = false
      '\\' => is_escaped = true
      '"' => is_quoted = not is_quoted
      '{' if not is_quoted => depth += 1
      '}' if not is_quoted => depth -= 1
      else => {}
    }

    if depth == 0 { return text[start..at + 1] }
  }

  none
}

// `unread` is what's left of the text once `studies` have been taken out.
fn damage_in(unread: Str, studies: [Study]) -> Damage? {
  packed = unread.words().list().join("")
  if packed.replace(",", "") == json.encode(Shelf {}) { return none }
  species = Species.all.filter(it => {
    packed.contains("\"species\":\"{it.name}\"") and not studies.any(study => study.species == it)
  })

  // A study whose name is lost may still be counted by its other fields.
  names = what_follows(unread, `"population":`).filter_map(rest => string_at(rest.trim()))
  populations = max(what_follows(packed, `"adult_age":`).size, names.size)
  count = max(what_follows(packed, `"survival":`).size - populations, species.size)
  Damage {
    count: if populations == 0 { max(count, 1) } else { count },
    species,
    populations,
    names,
  }
}

// The text after each place where a field is named.
fn what_follows(text: Str, field: Str) -> List<Str> { text.split_text(field).list()[1..] }

// The JSON string that some text starts with.
fn string_at(text: Str) -> Text? {
  for at in 1..text.size {
    if text[at] == '"' and json.unquote(text[..at + 1]) is some(string) { return string }
  }

  none
}
