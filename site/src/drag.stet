// Turns a pointer's movement into a change to a point.
import ./curve { Estimate, Level, Point, max_age }

// A press that wanders less than this many pixels is a click, and changes nothing.
const slack = 3.0

// A drag keeps to the direction that it starts in, so that changing a level can't slip an age.
pub type Direction = undecided | upright | sideways

pub data Drag {
  pointer: Int,
  index: Size,
  estimate: Estimate,
  // The point as it was, and where the pointer was, when the drag began.
  from: Point,
  x: F64,
  y: F64,
  can_go_sideways: Bool,
  direction: Direction = :undecided,
}

// How a plot's pixels relate to its numbers.
pub data Gearing { pixels_per_year: F64, pixels_per_level: F64, top: Level }

// Returns where the point is now that the pointer is here.
pub fn Drag.follow(edit self, x: F64, y: F64, gearing: Gearing) -> Point {
  (right, up) = (x - @x, @y - y)
  if @direction == :undecided and right.hypot(up) >= slack {
    is_sideways = @can_go_sideways and right.abs() > 1.5 * up.abs()
    @direction = if is_sideways { :sideways } else { :upright }
  }

  match @direction {
    :undecided => @from
    :upright => {
      level = F64(@from.level(@estimate)) + up / gearing.pixels_per_level
      @from.pulled(@estimate, level.round().to_int_clamped(0, gearing.top))
    }
    :sideways => {
      age = F64(@from.age) + right / gearing.pixels_per_year
      Point { ..@from, age: age.round().to_int_clamped(0, max_age) }
    }
  }
}
