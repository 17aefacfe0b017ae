// The selected point of a curve, as numbers to type.
import icons { Icon }
import ./curve { Curve, Estimate, Level, Point, max_age }
import ./curves { CurveKind, accepted_level }
import ./number_label { NumberLabel }
import ./wording { age_heading }

type Tenths = Decimal(1)
type TypedPercent = Tenths where 0.0 <= it <= 100.0
type TypedEggs = Int where 0 <= it <= 1000

fn accepted_age(curve: Curve) -> Text {
  "Enter a whole number from 2 to {curve.last_age() - 1}. A point stops short of its neighbors."
}

pub fn field_id(kind: CurveKind, estimate: Estimate) -> HtmlName {
  "field-{kind.name}-{estimate.name}"
}

pub view PointFields(
  kind: CurveKind,
  title: Str,
  curve: Curve,
  index: Size,
  on.change: Curve,
  on.select: Size,
) {
  live point = curve.points[index]

  fn set_age(age: Int) {
    on.change(curve.with_point(index, Point { ..@point, age: age.clamp(0, max_age) }))
  }

  fn set_level(estimate: Estimate, level: Level) {
    on.change(curve.with_point(index, @point.with_level(estimate, level)))
  }

  fn add_point() {
    on.change(curve.split_after(index))
    on.select(index + 1)
  }

  <div class="fields" role="group" aria-label="Selected {kind.name} point">
    <NumberLabel accepts={accepted_age(curve)}>
      "Age"
      <input
        aria-label="{title} point’s age"
        inputmode="numeric"
        disabled={curve.is_pinned(index)}
        value={Int(@point.age)}
        on.change={set_age(value)}
      />
    </NumberLabel>
    for estimate in Estimate.all {
      <NumberLabel accepts={accepted_level(kind)}>
        match kind {
          :survival => {
            percent: TypedPercent = Tenths.units(@point.level(estimate))
            "{estimate.label} %"
            <input
              id={field_id(kind, estimate)}
              aria-label="{estimate.label} % surviving"
              inputmode="decimal"
              value={percent}
              on.change={set_level(estimate, value.units)}
            />
          }
          :breeding => {
            eggs: TypedEggs = @point.level(estimate)
            {estimate.label}
            <input
              id={field_id(kind, estimate)}
              aria-label="{estimate.label} number of eggs"
              inputmode="numeric"
              value={eggs}
              on.change={set_level(estimate, value)}
            />
          }
        }
      </NumberLabel>
    }
    <button
      class="icon ghost small"
      aria-label="Add a point to {title}"
      data-tip="Add a point after this one"
      disabled={curve.point_after(index) is none}
      on.click={add_point()}
    >
      <Icon name={icons.circle_plus}/>
    </button>
    <button
      class="icon ghost small"
      aria-label="Remove this point from {title}"
      data-tip="Remove this point"
      disabled={curve.is_pinned(index)}
      on.click={on.change(curve.without(index))}
    >
      <Icon name={icons.circle_minus}/>
    </button>
  </div>
}

// Chooses among points that are too close to pick out with a finger.
pub view PointList(title: Str, curve: Curve, index: Size, on.select: Size) {
  <label class="point-list">
    "Point"
    <select aria-label="Choose a point of {title}" value={Int(index)} on.change={on.select(value)}>
      for i, point in curve.points key i { <option value={i}>{age_heading(point.age)}</option> }
    </select>
  </label>
}
