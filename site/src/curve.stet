// A curve gives a low, a best and a high estimate at every age, by straight lines between points.
import json { Json }

pub const max_age = 150
pub const max_level = 1000
pub const steps_per_level = 1000

pub type Age = Int where 0 <= it <= max_age

// A point's height: tenths of a percent on a survival curve, and eggs on a breeding curve.
pub type Level = Int where 0 <= it <= max_level

// A height between two points, in thousandths of a level.
pub type Height = Int where 0 <= it <= max_level * steps_per_level

pub table Estimate | label: Str {
  low              | "Low"
  best             | "Best"
  high             | "High"
}

pub data Point { age: Age, low: Level, best: Level, high: Level } where low <= best <= high
pub Point is Json

pub fn Point.level(self, estimate: Estimate) -> Level {
  claim if estimate == :low { result == @low }
  claim if estimate == :best { result == @best }
  claim if estimate == :high { result == @high }

  match estimate {
    :low => @low
    :best => @best
    :high => @high
  }
}

// Sets one estimate, and pushes the others only as far as it takes to keep them in order.
pub fn Point.with_level(self, estimate: Estimate, level: Level) -> Point {
  claim result.level(estimate) == level and result.age == @age

  (below, above) = (min(@low, level), max(@high, level))
  match estimate {
    :low => Point { age: @age, low: level, best: max(@best, level), high: above }
    :best => Point { age: @age, low: below, best: level, high: above }
    :high => Point { age: @age, low: below, best: min(@best, level), high: level }
  }
}

// Moves one estimate as its handle does. The best estimate carries the other two with it.
pub fn Point.pulled(self, estimate: Estimate, level: Level) -> Point {
  claim result.level(estimate) == level and result.age == @age

  if estimate != :best { return @with_level(estimate, level) }
  rise = level - @best
  Point { age: @age, low: max(@low + rise, 0), best: level, high: min(@high + rise, max_level) }
}

pub data Curve { points: List<Point> }
  where points.size >= 2 and every i in 1..points.size { points[i - 1].age < points[i].age }

pub Curve is Json

pub fn Curve.first_age(self) -> Age { @points[0].age }
pub fn Curve.last_age(self) -> Age { @points[@points.size - 1].age }

// At this age, the straight line from left to right is at this height, or less than a step above
// it.
spec fn is_on_line(
  height: Height,
  left: Point,
  right: Point,
  age: Int,
  estimate: Estimate,
) -> Bool {
  (from, to) = (left.level(estimate) * steps_per_level, right.level(estimate) * steps_per_level)
  years = right.age - left.age
  0 <= (to - from) * (age - left.age) - (height - from) * years < years
}

// The curve is flat before its first point and after its last.
pub fn Curve.height(self, age: Int, estimate: Estimate) -> Height {
  // It passes through each point, and is straight from each to the next.
  claim every point in @points {
    if point.age == age { result == point.level(estimate) * steps_per_level }
  }

  claim every i in 1..@points.size {
    if @points[i - 1].age <= age < @points[i].age {
      is_on_line(result, @points[i - 1], @points[i], age, estimate)
    }
  }

  next = @points.find_where(point => point.age > age)
    else return @points[@points.size - 1].level(estimate) * steps_per_level
  if next == 0 { return @points[0].level(estimate) * steps_per_level }
  between(@points[next - 1], @points[next], age, estimate)
}

fn between(left: Point, right: Point, age: Int, estimate: Estimate) -> Height {
  require left.age <= age < right.age

  weighted = left.level(estimate) * (right.age - age) + right.level(estimate) * (age - left.age)
  weighted * steps_per_level / (right.age - left.age)
}

// The estimates never cross, even between points.
pub proof fn estimates_stay_in_order(curve: Curve, age: Int) {
  claim curve.height(age, :low) <= curve.height(age, :best) <= curve.height(age, :high)
}

// The ends of a curve can't be moved sideways or removed. Nor can the point at age 1, so that a
// change to the eggs' survival is a change to theirs alone.
pub fn Curve.is_pinned(self, index: Size) -> Bool {
  index == 0 or index == @points.size - 1 or @points[index].age == 1
}

// The youngest and oldest ages that a point can move to.
fn Curve.room_for(self, index: Size) -> (Age, Age) {
  require index < @points.size

  if @is_pinned(index) { return (@points[index].age, @points[index].age) }
  (max(@points[index - 1].age + 1, 2), @points[index + 1].age - 1)
}

// Replaces a point. Its age stops short of its neighbors'.
pub fn Curve.with_point(self, index: Size, point: Point) -> Curve {
  require index < @points.size
  claim result.points.size == @points.size
  claim result.first_age() == @first_age() and result.last_age() == @last_age()
  claim every i in 0..@points.size { i == index or result.points[i] == @points[i] }

  (youngest, oldest) = @room_for(index)
  var points = @points
  points[index] = Point { ..point, age: point.age.clamp(youngest, oldest) }
  Curve { points }
}

// The point that Add would put halfway to the next one, if there's a year to spare between them.
pub fn Curve.point_after(self, index: Size) -> Point? {
  require index < @points.size

  age = (@points[index].age + (try @points.get(index + 1)).age) / 2
  if age == @points[index].age { return none }
  (low, best, high) = (@height(age, :low), @height(age, :best), @height(age, :high))
  Point { age, low: nearest_level(low), best: nearest_level(best), high: nearest_level(high) }
}

fn nearest_level(height: Height) -> Level { (height + steps_per_level / 2) / steps_per_level }

pub fn Curve.split_after(self, index: Size) -> Curve {
  claim result.first_age() == @first_age() and result.last_age() == @last_age()

  var points = @points
  if @point_after(index) is some(point) { points.insert(index + 1, point) }
  Curve { points }
}

pub fn Curve.without(self, index: Size) -> Curve {
  require index < @points.size
  claim result.first_age() == @first_age() and result.last_age() == @last_age()

  var points = @points
  if not @is_pinned(index) { _ = points.remove(index) }
  Curve { points }
}

// Builds a curve from rows of an age and its low, best and high estimates.
pub fn curve_of(rows: [(Age, Level, Level, Level)]) -> Curve {
  Curve { points: rows.map(((age, low, best, high)) => Point { age, low, best, high }) }
}
