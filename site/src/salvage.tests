import ./curve
import ./helpers { own_study }
import ./protection { Protection }
import ./species { Adults }

// The pieces that JSON is made of, which do the most harm in the wrong place.
const marks: List<Text> = ["\{", "}", "[", "]", `"`, `\`, ",", ":", "7", "é", `"species":"green"`]

type Mark = Int where 0 <= it <= 10

fn spelled(chosen: [Mark]) -> Text { chosen.map(mark => marks[mark]).join("") }

// A changed study of each species, whose first protection has this name.
fn all_studies(adults_today: Adults = 77, name: Str = "Boats") -> List<Study> {
  Species.all.map(species => {
    study = Study(species).with_adults(adults_today)
    study.with_protection(Protection { ..study.plan[0], name })
  })
}

// Replaces `length` bytes at `place`, which is taken round the text if it's past the end.
data Splice { place: u16, length: u8, inserted: List<Mark> }

fn Splice.applied_to(self, text: Str) -> Text {
  from = Int(@place) % text.size
  to = min(from + Int(@length), text.size)
  concat([text.bytes[..from], spelled(@inserted), text.bytes[to..]]).utf8_lossy()
}

test "whatever is done to the text of some studies, the others are read as they were saved" (
  adults: Adults,
  name: List<Mark>,
  splices: [Splice?; 4],
) {
  studies = all_studies(adults, spelled(name))
  var text = json.encode(Shelf { studies })
  for i, study in studies {
    saved = json.encode(study)
    if splices[i] is some(splice) { text = text.replace(saved, splice.applied_to(saved)) }
  }

  shelf = read_shelf(text)
  for i, study in studies {
    if splices[i] is none { expect shelf.study_of(study.key()) == study }
  }

  // No study is lost without a word.
  if shelf.studies.size < 4 { expect shelf.damage is not none }
}

test "wherever the text is damaged or cut short, every study that's still whole in it is read" (
  splice: Splice,
  is_cut_short: Bool,
) {
  saved = json.encode(Shelf { studies: all_studies() })
  text = if is_cut_short {
    Text(saved.first_bytes(Int(splice.place) % saved.size))
  } else {
    splice.applied_to(saved)
  }

  shelf = read_shelf(text)
  for study in all_studies() {
    if text.contains(json.encode(study)) { expect shelf.study_of(study.key()) == study }
  }
}

test "an undamaged shelf reads back, however it's spaced" (name: List<Mark>) {
  shelf = Shelf { studies: all_studies(name: spelled(name))[..each(0..=4)] }
  expect read_shelf(json.encode(shelf)) == shelf
  expect read_shelf(json.pretty(json.encode(shelf))) == shelf
}

fn unread_species(count: Int, names: [Text]) -> Damage {
  Damage { species: Unread { count, names } }
}

fn unread_populations(count: Int, names: [Text]) -> Damage {
  Damage { populations: Unread { count, names } }
}

fn damage_after(edits: [(Str, Str)]) -> Damage? {
  var text = json.encode(Shelf { studies: all_studies(name: `"species":"ridley"`) })
  for (from, to) in edits { text = text.replace(from, to) }
  read_shelf(text).damage
}

test "the damaged studies are counted, and named where their species can be told" {
  greens = (`"best":130,"high":160`, `"best":1x`)
  leatherbacks = (`"best":90,`, `"best":9000,`)
  expect damage_after([greens]) == unread_species(1, ["Green"])
  expect damage_after([greens, leatherbacks]) == unread_species(2, ["Green", "Leatherback"])
  expect damage_after([greens, ("ridley\",", "ridly\",")]) == unread_species(2, ["Green"])

  // The greens' own study is whole, so one that only says it's theirs isn't named.
  expect damage_after([("loggerhead", "green")]) == unread_species(1, [])
}

test "text with no study in it is damage to no species" {
  text = each("turtle", "", "null", `{}`, `{"studies":7}`, `{"studies":[7]}`, `{"turtles":[]}`)
  expect read_shelf(text) == Shelf { damage: unread_species(1, []) }
}

// Populations on either side of a species whose ages have been settled.
fn mixed_studies(name: Str) -> List<Study> {
  green = Study(:green).with_curve(:breeding, curve.curve_of([(1, 0, 0, 0), (70, 9, 9, 9)]))
  [own_study(1, name), green.settled(), own_study(2, "South beach")]
}

test "whatever is done to the text of some populations, the others are read as they were saved" (
  name: [Mark; 2],
  splices: [Splice?; 3],
) {
  set_time_limit(120s)
  studies = mixed_studies(spelled(name))
  var text = json.encode(Shelf { studies })
  for i, study in studies {
    saved = json.encode(study)
    if splices[i] is some(splice) { text = text.replace(saved, splice.applied_to(saved)) }
  }

  shelf = read_shelf(text)
  for i, study in studies {
    if splices[i] is none { expect shelf.study_of(study.key()) == study }
  }

  if shelf.studies.size < 3 { expect shelf.damage is not none }
}

test "a damaged population is counted, and named if its name can be read" {
  name = `St  "Anne", \ é`
  saved = json.encode(Shelf { studies: mixed_studies(name) })
  (from, to, expected) = each(
    (`"id":2,"pop`, `"id":x,"pop`, unread_populations(1, ["South beach"])),
    (`"South beach"`, `7`, unread_populations(1, [])),
    (`"best":130`, `"best":1300`, unread_species(1, ["Green"])),
    (`"best":200`, `"best":`, unread_populations(2, [name, "South beach"])),
  )
  expect read_shelf(saved.replace(from, to)).damage == expected
}
