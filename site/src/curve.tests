fn sample() -> Curve {
  curve_of([(0, 100, 200, 300), (1, 400, 500, 600), (5, 600, 900, 1000), (8, 0, 0, 0)])
}

test "a curve passes through its points, and is straight between them" {
  heights = List.filled_by(9, age => sample().height(age, :best) / 1000)
  expect heights == [200, 500, 600, 700, 800, 900, 600, 300, 0]
  expect sample().height(2, :low) == 450_000 and sample().height(7, :high) == 333_333
}

test "a curve is flat beyond its ends" {
  curve = curve_of([(3, 1, 2, 3), (5, 4, 5, 6)])
  expect curve.height(0, :best) == 2000 and curve.height(90, :best) == 5000
}

test "an estimate pushes the others only when it meets them" {
  point = Point { age: 4, low: 10, best: 20, high: 30 }
  expect point.with_level(:best, 25) == Point { age: 4, low: 10, best: 25, high: 30 }
  expect point.with_level(:low, 25) == Point { age: 4, low: 25, best: 25, high: 30 }
  expect point.with_level(:high, 5) == Point { age: 4, low: 5, best: 5, high: 5 }
}

test "pulling the best estimate carries the others, up to the edges" {
  point = Point { age: 4, low: 10, best: 20, high: 50 }
  expect point.pulled(:best, 120) == Point { age: 4, low: 110, best: 120, high: 150 }
  expect point.pulled(:best, 5) == Point { age: 4, low: 0, best: 5, high: 35 }
  expect point.pulled(:best, 990) == Point { age: 4, low: 980, best: 990, high: 1000 }
  expect point.pulled(:high, 70) == Point { age: 4, low: 10, best: 20, high: 70 }
}

fn ages_after_moving(index: Size, age: Age) -> List<Age> {
  sample().with_point(index, Point { ..sample().points[index], age }).points.map(point => point.age)
}

test "a point moves sideways as far as its neighbors" {
  expect ages_after_moving(2, 3) == [0, 1, 3, 8]
  expect ages_after_moving(2, 0) == [0, 1, 2, 8]
  expect ages_after_moving(2, 99) == [0, 1, 7, 8]
}

test "the ends and age 1 stay where they are" {
  expect ages_after_moving(each(0, 1, 3), 3) == [0, 1, 5, 8]
}
