// Reads the shelf from its saved text, and salvages what it can if that's damaged.
import json
import ./damage { Damage, Unread }
import ./shelf { Shelf }
import ./species { Species }
import ./study { Study }

pub fn read_shelf(text: Str) -> Shelf {
  whole = json.decode_saved<Shelf>(text) catch _ { return salvage(text) }

  // A missing list reads as an empty one, and that may be damage too.
  if whole.studies.is_empty() { salvage(text) } else { whole }
}

// Each study is found and read by itself, since damage to one can stop the whole being JSON.
fn salvage(text: Str) -> Shelf {
  var studies = List<Study>(), unread = List<u8>(), at = 0
  while at < text.size {
    if object_at(text, at) is some(object) and json.try_decode<Study>(object) is some(study) {
      studies.push(study)
      at += object.size
    } else {
      unread.push(text[at])
      at += 1
    }
  }

  Shelf { studies, damage: damage_in(unread.utf8_lossy(), studies) }
}

// The text from a brace at `start` to the one that closes it.
fn object_at(text: Str, start: Size) -> Str? {
  if text[start] != '{' { return none }
  var depth = 0, is_quoted = false, is_escaped = false
  for at in start..text.size {
    match text[at] {
      _ if is_escaped => is_escaped = false
      '\\' => is_escaped = true
      '"' => is_quoted = not is_quoted
      '{' if not is_quoted => depth += 1
      '}' if not is_quoted => depth -= 1
      else => {}
    }

    if depth == 0 { return text[start..at + 1] }
  }

  none
}

// `unread` is what's left of the text once `studies` have been taken out.
fn damage_in(unread: Str, studies: [Study]) -> Damage? {
  packed = unread.words().list().join("")
  if packed.replace(",", "") == json.encode(Shelf {}) { return none }
  species = Species.all.filter(it => {
    packed.contains("\"species\":\"{it.name}\"")
      and not studies.any(study => study.key() == :species(it))
  })

  // A study whose name is lost may still be counted by its other fields.
  names = what_follows(unread, `"population":`).filter_map(rest => string_at(rest.trim()))
  populations = max(what_follows(packed, `"adult_age":`).size, names.size)
  others = max(what_follows(packed, `"survival":`).size - populations, species.size)
  Damage {
    species: Unread {
      count: if populations == 0 { max(others, 1) } else { others },
      names: species.map(it => Text(it.label)),
    },
    populations: Unread { count: populations, names },
  }
}

// The text after each place where a field is named.
fn what_follows(text: Str, field: Str) -> List<Str> { text.split_text(field).list()[1..] }

// The JSON string that some text starts with.
fn string_at(text: Str) -> Text? {
  for at in 1..text.size {
    if text[at] == '"' and json.unquote(text[..at + 1]) is some(string) { return string }
  }

  none
}
