// A curve gives a low, a best and a high estimate at every age, by straight lines between points.
import json { Json }

pub const max_age = 150
pub const max_level = 1000
pub const steps_per_level = 1000

pub type Age = Int where 0 <= it <= max_age

// A point's height: tenths of a percent on a survival curve, and eggs on a breeding curve.
pub type Level = Int where 0 <= it <= max_level

// A height between two points, in thousandths of a level.
pub type Height = Int where 0 <= it <= max_level * steps_per_level

pub table Estimate | label: Str {
  low              | "Low"
  best             | "Best"
  high             | "High"
}

pub data Point { age: Age, low: Level, best: Level, high: Level } where low <= best <= high
pub Point is Json

pub fn Point.level(self, estimate: Estimate) -> Level {
  claim if estimate == :low { result == @low }
  claim if estimate == :best { result == @best }
  claim if estimate == :high { result == @high }

  match estimate {
    :low => @low
    :best => @best
    :high => @high
  }
}

// Sets one estimate, and pushes the others only as far as it takes to keep them in order.
pub fn Point.with_level(self, estimate: Estimate, level: Level) -> Point {
  claim result.level(estimate) == level and result.age == @age

  // Another estimate stays as it was, unless this one has passed it and taken it along.
  claim every other: Estimate {
    was = @level(other)
    is_passed = if Int(other) < Int(estimate) { level < was } else { level > was }
    if other != estimate {
      result.level(other) == (if is_passed { level } else { was })
    }
  }

  (below, above) = (min(@low, level), max(@high, level))
  match estimate {
    :low => Point { age: @age, low: level, best: max(@best, level), high: above }
    :best => Point { age: @age, low: below, best: level, high: above }
    :high => Point { age: @age, low: below, best: min(@best, level), high: level }
  }
}

// Moves one estimate as its handle does. The best estimate carries the other two with it.
pub fn Point.pulled(self, estimate: Estimate, level: Level) -> Point {
  claim result.level(estimate) == level and result.age == @age
  claim if estimate != :best { result == @with_level(estimate, level) }

  // Each keeps its distance from the best estimate, as far as there's room.
  claim if estimate == :best {
    level - result.low == min(@best - @low, level)
      and result.high - level == min(@high - @best, max_level - level)
  }

  if estimate != :best { return @with_level(estimate, level) }
  rise = level - @best
  Point { age: @age, low: max(@low + rise, 0), best: level, high: min(@high + rise, max_level) }
}

pub data Curve { points: List<Point> }
  where points.size >= 2 and every i in 1..points.size { points[i - 1].age < points[i].age }

pub Curve is Json

pub fn Curve.first_age(self) -> Age { @points[0].age }
pub fn Curve.last_age(self) -> Age { @points[@points.size - 1].age }

// At this age, the straight line from left to right is at this height, or less than a step above
// it.
spec fn is_on_line(
  height: Height,
  left: Point,
  right: Point,
  age: Int,
  estimate: Estimate,
) -> Bool {
  (from, to) = (left.level(estimate) * steps_per_level, right.level(estimate) * steps_per_level)
  years = right.age - left.age
  0 <= (to - from) * (age - left.age) - (height - from) * years < years
}

// The curve is flat before its first point and after its last.
pub fn Curve.height(self, age: Int, estimate: Estimate) -> Height {
  // It passes through each point, and is straight from each to the next.
  claim every point in @points {
    if point.age == age { result == point.level(estimate) * steps_per_level }
  }

  claim every i in 1..@points.size {
    if @points[i - 1].age <= age < @points[i].age {
      is_on_line(result, @points[i - 1], @points[i], age, estimate)
    }
  }

  next = @points.find_where(point => point.age > age)
    else return @points[@points.size - 1].level(estimate) * steps_per_level
  if next == 0 { return @points[0].level(estimate) * steps_per_level }
  between(@points[next - 1], @points[next], age, estimate)
}

fn between(left: Point, right: Point, age: Int, estimate: Estimate) -> Height {
  require left.age <= age < right.age

  weighted = left.level(estimate) * (right.age - age) + right.level(estimate) * (age - left.age)
  weighted * steps_per_level / (right.age - left.age)
}

// The estimates never cross, even between points.
pub proof fn estimates_stay_in_order(curve: Curve, age: Int) {
  claim curve.height(age, :low) <= curve.height(age, :best) <= curve.height(age, :high)
}

// The ends of a curve can't be moved sideways or removed. Nor can the point at age 1, so that a
// change to the eggs' survival is a change to theirs alone.
pub fn Curve.is_pinned(self, index: Size) -> Bool {
  require index < @points.size
  claim result == [@first_age(), 1, @last_age()].has(@points[index].age)

  index == 0 or index == @points.size - 1 or @points[index].age == 1
}

// The youngest and oldest ages that a point can move to.
fn Curve.room_for(self, index: Size) -> (Age, Age) {
  require index < @points.size

  if @is_pinned(index) { return (@points[index].age, @points[index].age) }
  (max(@points[index - 1].age + 1, 2), @points[index + 1].age - 1)
}

// Replaces a point. Its age stops short of its neighbors'.
pub fn Curve.with_point(self, index: Size, point: Point) -> Curve {
  require index < @points.size
  claim result.points.size == @points.size
  claim result.first_age() == @first_age() and result.last_age() == @last_age()
  claim every i in 0..@points.size { i == index or result.points[i] == @points[i] }

  // It takes the levels that it's given, and a pinned point keeps its age.
  claim result.points[index] == Point { ..point, age: result.points[index].age }
  claim if @is_pinned(index) { result.points[index].age == @points[index].age }

  // Any other goes as near to the given age as it can, between its neighbors and past age 1.
  claim if not @is_pinned(index) {
    reached = result.points[index].age
    reached > 1 and every age in @points[index - 1].age + 1..@points[index + 1].age {
      age <= 1 or (reached - point.age).abs() <= (age - point.age).abs()
    }
  }

  (youngest, oldest) = @room_for(index)
  var points = @points
  points[index] = Point { ..point, age: point.age.clamp(youngest, oldest) }
  Curve { points }
}

// No level is nearer than this point's to the straight line from left to right. A tie goes up.
spec fn is_nearest_to_line(point: Point, left: Point, right: Point, estimate: Estimate) -> Bool {
  (from, to, years) = (left.level(estimate), right.level(estimate), right.age - left.age)
  above = (point.level(estimate) - from) * years - (to - from) * (point.age - left.age)
  -years < 2 * above <= years
}

// The point that Add would put halfway to the next one, if there's a year to spare between them.
pub fn Curve.point_after(self, index: Size) -> Point? {
  require index < @points.size
  claim (result is none)
    == (index + 1 == @points.size or @points[index + 1].age == @points[index].age + 1)

  // It's halfway, or half a year short of that, and it takes the curve's nearest levels there.
  claim if result is some(added) {
    (left, right) = (@points[index], @points[index + 1])
    0 <= (right.age - added.age) - (added.age - left.age) <= 1
      and every estimate: Estimate { is_nearest_to_line(added, left, right, estimate) }
  }

  age = (@points[index].age + (try @points.get(index + 1)).age) / 2
  if age == @points[index].age { return none }
  (low, best, high) = (@height(age, :low), @height(age, :best), @height(age, :high))
  added = Point {
    age,
    low: nearest_level(low),
    best: nearest_level(best),
    high: nearest_level(high),
  }

  proof rounding_twice_is_nearest(added, @points[index], @points[index + 1], :low, low)
  proof rounding_twice_is_nearest(added, @points[index], @points[index + 1], :best, best)
  proof rounding_twice_is_nearest(added, @points[index], @points[index + 1], :high, high)
  added
}

fn nearest_level(height: Height) -> Level { (height + steps_per_level / 2) / steps_per_level }

// A height has been rounded down already, but never past the middle of two levels.
proof fn rounding_twice_is_nearest(
  point: Point,
  left: Point,
  right: Point,
  estimate: Estimate,
  height: Height,
) {
  require is_on_line(height, left, right, point.age, estimate)
  require point.level(estimate) == nearest_level(height)
  claim is_nearest_to_line(point, left, right, estimate)
}

pub fn Curve.split_after(self, index: Size) -> Curve {
  require index < @points.size
  claim result.first_age() == @first_age() and result.last_age() == @last_age()

  // It adds that one point, if there's room for it, and the others stay as they were.
  claim if @point_after(index) is some(added) {
    result.points == @points[..index + 1] + [added] + @points[index + 1..]
  } else {
    result == self
  }

  var points = @points
  if @point_after(index) is some(point) { points.insert(index + 1, point) }
  Curve { points }
}

pub fn Curve.without(self, index: Size) -> Curve {
  require index < @points.size
  claim result.first_age() == @first_age() and result.last_age() == @last_age()

  // It removes that one point, unless it's pinned, and the others stay as they were.
  claim if @is_pinned(index) {
    result == self
  } else {
    result.points == @points[..index] + @points[index + 1..]
  }

  var points = @points
  if not @is_pinned(index) { _ = points.remove(index) }
  Curve { points }
}

// Builds a curve from rows of an age and its low, best and high estimates.
pub fn curve_of(rows: [(Age, Level, Level, Level)]) -> Curve {
  Curve { points: rows.map(((age, low, best, high)) => Point { age, low, best, high }) }
}
