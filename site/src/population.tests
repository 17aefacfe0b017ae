import ./helpers { life_of }

test "survivors move up one class, the oldest die, and the mothers are those who survived" {
  life = life_of([(50, 0), (25, 0), (75, 8), (100, 4)])

  // 10 mothers of age 2 have 4 daughters each, and 6 of age 3 have 2 each.
  expect next_year([100.0, 40.0, 8.0, 3.0], life) == [52.0, 50.0, 10.0, 6.0]
}

test "one clutch is in exactly one class each year, until it's gone" {
  life = life_of([(100, 0), (50, 0), (100, 0)])
  expect project([8.0, 0.0, 0.0], [life, life, life])
    == [[8.0, 0.0, 0.0], [0.0, 8.0, 0.0], [0.0, 0.0, 4.0], [0.0, 0.0, 0.0]]
}

test "each year is stepped by its own life table" {
  (hard, easy) = (life_of([(25, 0), (50, 0), (0, 0)]), life_of([(75, 0), (100, 0), (0, 0)]))
  expect project([8.0, 4.0, 0.0], [hard, easy])
    == [[8.0, 4.0, 0.0], [0.0, 2.0, 2.0], [0.0, 0.0, 2.0]]
}

test "a count includes its youngest age" { expect count_from([100.0, 40.0, 8.0, 3.0], 2) == 11.0 }
