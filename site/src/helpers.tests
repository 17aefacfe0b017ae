import ./life_table { LifeTable, Rates }

// Builds a life table from each age's survival, in percent, and its eggs.
pub fn life_of(rows: [(Int, Int)]) -> LifeTable {
  rows.map(((percent, eggs)) => Rates { survival: percent * 10_000, eggs: eggs * 1000 })
}
