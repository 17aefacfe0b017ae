import ./assessment { assess }
import ./curve { Level, Point }
import ./measures { Measure, stages }
import ./protection { with_effort }
import ./species { Species }
import ./study { CurveKind }

type Place = Int where 0 <= it <= 6
data Pull { kind: CurveKind, place: Place, estimate: Estimate, level: Level, age: u8 }

// A study that someone could reach by dragging its handles.
fn pulled(species: Species, pulls: [Pull]) -> Study {
  var study = Study(species)
  for pull in pulls {
    curve = study.curve(pull.kind)
    index = pull.place % curve.points.size
    point = Point {
      ..curve.points[index].pulled(pull.estimate, pull.level),
      age: Int(pull.age) % 70,
    }

    study = study.with_curve(pull.kind, curve.with_point(index, point))
  }

  study
}

test "however the curves are pulled, every figure is a number and the estimates stay in order" (
  species: Species,
  pulls: List<Pull>,
) {
  set_time_limit(120s)
  study = pulled(species, pulls)
  outlook = Forecast(study, [])
  expect outlook.low.factor <= outlook.best.factor <= outlook.high.factor
  expect outlook.high.adults.all(adults => adults.is_finite() and adults >= 0.0)
  for measure in [Measure.share, Measure.worth] {
    readings = measure.read(study.life(:best), stages(species)) else continue
    expect readings.by_age.all(value => value.is_finite() and value >= 0.0)
    if measure == :share { expect (readings.by_stage.sum() - 100.0).abs() < 1e-6 }
  }
}

test "the forecast stops declining at just the effort that's said to be enough" (
  species: Species,
  pulls: List<Pull>,
) {
  set_time_limit(120s)
  study = pulled(species, pulls)
  for index, found in assess(study) {
    match found.best {
      :nothing => expect factor_with(study, index, 0) >= 1.0
      :at_least(least) => {
        expect factor_with(study, index, least - 1) < 1.0 <= factor_with(study, index, least)
      }
      :insufficient => expect factor_with(study, index, found.protection.maximum) < 1.0
    }
  }
}

fn factor_with(study: Study, index: Size, effort: Int) -> F64 {
  future(study, with_effort(study.plan, index, effort), :best).factor
}
