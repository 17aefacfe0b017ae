// Which of a curve's points are too close to another to be drawn with a circle and arrows. The
// plot isn't measured, so this allows for any size that curve_editor.css can give it.
import ./age_axis
import ./curve { Curve, Point }
import ./curves { CurveKind }
import ./plot { Scale, Spot }

// These sizes have to match curve_editor.css, which marks the rules that each one goes by.

// The least height of each plot, in pixels.
table shortest_plot(kind: CurveKind) -> F64 {
  :survival => 192.0
  :breeding => 128.0
}

// Two circles would overlap if they were nearer than this, in percent of the plot. No arrow is
// wider than a circle.
const circle_size = Spot { across: 5.0, up: 12.0 }

// An arrow stands at most this many pixels off its circle's middle, unless its estimate is further.
const arrow_clearance = 13.0
const arrow_height = 8.0

// The part of the plot's height that a circle or an arrow may cover, in percent.
data Stretch { bottom: F64, top: F64 }

fn Stretch.overlaps(self, other: Stretch) -> Bool { @bottom < other.top and other.bottom < @top }

data Marks { across: F64, circle: Stretch, high: Stretch, low: Stretch }

fn Marks.overlap(self, other: Marks) -> Bool {
  [@circle, @high, @low].any(
    mark => [other.circle, other.high, other.low].any(it => it.overlaps(mark))
  )
}

// `pixel` is the most that one pixel can be of the plot's height, in percent.
fn marks_of(point: Point, oldest: Int, scale: Scale, pixel: F64) -> Marks {
  (low, best, high) =
    (scale.up(F64(point.low)), scale.up(F64(point.best)), scale.up(F64(point.high)))
  (clearance, height) = (arrow_clearance * pixel, arrow_height * pixel)
  Marks {
    across: age_axis.across(point.age, oldest),
    circle: Stretch { bottom: best - circle_size.up / 2.0, top: best + circle_size.up / 2.0 },
    high: Stretch { bottom: high, top: max(high, best + clearance) + height },
    low: Stretch { bottom: min(low, best - clearance) - height, top: low },
  }
}

// For each point whose circle or arrows could overlap another's, the width that its dot can have to
// itself, in percent.
pub fn crowding(curve: Curve, scale: Scale, kind: CurveKind) -> List<F64?> {
  pixel = 100.0 / shortest_plot(kind)
  all = curve.points.map(point => marks_of(point, curve.last_age(), scale, pixel))
  all.map(marks => {
    near = all.filter(other => {
      0.0 < (other.across - marks.across).abs() < circle_size.across and other.overlap(marks)
    })

    near
      .map(other => if other.circle.overlaps(marks.circle) {
        (other.across - marks.across).abs()
      } else {
        circle_size.across
      })
      .min()
  })
}
