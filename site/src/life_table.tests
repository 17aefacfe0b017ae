import ./helpers { life_of }

test "the survivors at each age are those of the age before, times its survival" {
  life = life_of([(10, 0), (50, 0), (100, 8), (80, 8)])
  expect survivorship(life) == [1_000_000_000, 100_000_000, 50_000_000, 50_000_000]
}

test "an age that nobody survives leaves no turtles after it" {
  expect survivorship(life_of([(0, 0), (100, 0), (100, 900)])) == [1_000_000_000, 0, 0]
  expect not replaces_itself(life_of([(0, 0), (100, 0), (100, 900)]))
}

test "a generation replaces itself once each egg leads to two, since half are male" {
  // One egg in 20 reaches age 2, so she has to lay 40.
  expect replaces_itself(life_of([(10, 0), (50, 0), (0, 40)]))
  expect not replaces_itself(life_of([(10, 0), (50, 0), (0, 39)]))
}

test "eggs from every age count toward replacement" {
  expect replaces_itself(life_of([(10, 0), (50, 10), (0, 20)]))
  expect not replaces_itself(life_of([(10, 0), (50, 9), (0, 20)]))
}
