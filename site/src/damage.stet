// The saved studies that couldn't be read, and the message about them.

// How many of one kind couldn't be read, and the names of those that can be told.
pub data Unread { count: Int = 0, names: List<Text> = [] }

// A study is counted with the species' unless something shows that it was a population's.
pub data Damage { species: Unread = Unread {}, populations: Unread = Unread {} }

pub fn Damage.message(self) -> Text {
  sentences = [
    @species.sentence(
      ("study", "studies"),
      ("it’s back to its first numbers", "they’re back to their first numbers"),
    ),
    @populations.sentence(("population", "populations"), ("it’s gone", "they’re gone")),
  ]

  sentences.filter_map(sentence => sentence).join(" ")
}

// Each pair of words is for one and for several.
fn Unread.sentence(self, noun: (Str, Str), outcome: (Str, Str)) -> Text? {
  which = if @names.is_empty() { "" } else { " ({@names.join(", ")})" }
  match @count {
    0 => none
    1 => "A saved {noun.0} couldn’t be read{which}, so {outcome.0}."
    else => "{@count} saved {noun.1} couldn’t be read{which}, so {outcome.1}."
  }
}

expect Damage { species: Unread { count: 3, names: ["Green", "Kemp’s ridley"] } }.message()
  == "3 saved studies couldn’t be read (Green, Kemp’s ridley), so they’re back to their first numbers."

expect Damage {
  species: Unread { count: 1 },
  populations: Unread { count: 2, names: ["Cove"] },
}.message()
  == "A saved study couldn’t be read, so it’s back to its first numbers. 2 saved populations couldn’t be read (Cove), so they’re gone."
