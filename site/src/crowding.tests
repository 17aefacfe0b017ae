import ./curve { curve_of }

// Which points of a survival curve are dots, if these two are at ages 40 and 41.
fn dots(first: (Int, Int, Int), second: (Int, Int, Int)) -> List<Bool> {
  curve = curve_of([
    (0, 500, 500, 500), (1, 500, 500, 500), (40, first.0, first.1, first.2),
    (41, second.0, second.1, second.2), (80, 500, 500, 500),
  ])

  crowding(curve, Scale { step: 250.0, last: 4 }, 192.0).map(room => room is not none)
}

test "two points a year apart are dots just if their circles or arrows could overlap" {
  (first, second, are_dots) = each(
    ((500, 500, 500), (600, 600, 600), true),
    ((500, 500, 500), (680, 680, 680), true),
    ((500, 500, 500), (750, 750, 750), false),
    ((200, 200, 780), (800, 800, 800), true),
    ((200, 200, 500), (530, 800, 800), true),
    ((200, 200, 400), (600, 800, 800), false),
  )
  expect dots(first, second) == [false, false, are_dots, are_dots, false]
}
