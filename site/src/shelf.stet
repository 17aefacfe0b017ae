// The saved studies, and how they're read back.
import json { Json }
import ./species { Species }
import ./study { Study }
import ./subject { Key }

// How many saved studies couldn't be read, and the species of those where that can be told.
pub data Damage { count: Int, species: List<Species> }

// The studies that someone has changed, with at most one for each species.
pub data Shelf { studies: List<Study> = [], damage: Damage? = none }

pub Shelf is Json {
  is_saved = true
  skip damage
}

// It's none for a population that isn't there.
pub fn Shelf.study_of(self, key: Key) -> Study? {
  if @studies.first_where(it => it.key() == key) is some(saved) { return saved }
  :species(species) = key else return none
  Study(species)
}

pub fn read_shelf(text: Str) -> Shelf {
  whole = json.decode_saved<Shelf>(text) catch _ { return salvage(text) }

  // A missing list reads as an empty one, and that may be damage too.
  if whole.studies.is_empty() { salvage(text) } else { whole }
}

// Each study is found and read by itself, since damage to one can stop the whole being JSON.
fn salvage(text: Str) -> Shelf {
  var studies = List<Study>(), unread = List<u8>(), at = 0
  while at < text.size {
    if object_at(text, at) is some(object) and json.try_decode<Study>(object) is some(study) {
      studies.push(study)
      at += object.size
    } else {
      if not text[at].is_space() { unread.push(text[at]) }
      at += 1
    }
  }

  Shelf { studies, damage: damage_in(unread, studies) }
}

// The text from a brace at `start` to the one that closes it.
fn object_at(text: Str, start: Size) -> Str? {
  if text[start] != '{' { return none }
  var depth = 0, is_quoted = false, is_escaped = false
  for at in start..text.size {
    match text[at] {
      _ if is_escaped => is_escaped = false
      '\\' => is_escaped = true
      '"' => is_quoted = not is_quoted
      '{' if not is_quoted => depth += 1
      '}' if not is_quoted => depth -= 1
      else => {}
    }

    if depth == 0 { return text[start..at + 1] }
  }

  none
}

// `unread` is what's left of the text, without its spaces, once `studies` have been taken out.
fn damage_in(unread: [u8], studies: [Study]) -> Damage? {
  if unread.replace(",", "") == json.encode(Shelf {}).bytes { return none }
  species = Species.all.filter(it => {
    unread.contains("\"species\":\"{it.name}\"") and not studies.any(study => study.species == it)
  })

  // A study whose species is lost may still be counted by its curve.
  curves = unread.utf8_lossy().split_text(`"survival":`).list().size - 1
  Damage { count: max(max(curves, species.size), 1), species }
}
