import test_tabs { css }
import ./curve { curve_of }
import ./gestures { open_touch_screen }

// Which points of a survival curve are dots, if these two are at ages 40 and 41.
fn dots(first: (Int, Int, Int), second: (Int, Int, Int)) -> List<Bool> {
  curve = curve_of([
    (0, 500, 500, 500), (1, 500, 500, 500), (40, first.0, first.1, first.2),
    (41, second.0, second.1, second.2), (80, 500, 500, 500),
  ])

  crowding(curve, Scale { step: 250.0, last: 4 }, :survival).map(room => room is not none)
}

test "two points a year apart are dots just if their circles or arrows could overlap" {
  (first, second, are_dots) = each(
    ((500, 500, 500), (600, 600, 600), true),
    ((500, 500, 500), (680, 680, 680), true),
    ((500, 500, 500), (750, 750, 750), false),
    ((200, 200, 780), (800, 800, 800), true),
    ((200, 200, 500), (530, 800, 800), true),
    ((200, 200, 400), (600, 800, 800), false),
  )
  expect dots(first, second) == [false, false, are_dots, are_dots, false]
}

test "the stylesheet's shortest plots and its arrows' clearance are the ones allowed for"
    with test_tabs {
  // The window is too short to stretch a plot, and a touch screen has the largest handles.
  tab = open_touch_screen(height: 400)
  for kind in CurveKind.all {
    expect tab.bounding_box(css("#{kind.name} .plot")).height == shortest_plot(kind)
  }

  // This point's estimates are only 3 pixels apart.
  [low, best, high] = ["low", "best", "high"].map(
    it => tab.bounding_box("Survival, age 8, {it} estimate")
  ) else panic("there are three")
  middle = best.y + best.height / 2.0
  expect [middle - high.y - high.height, low.y - middle].map(it => it.round())
    == [arrow_clearance, arrow_clearance]
}
