// A curve, with a handle to pull for each estimate of each point.
import ./age_axis
import ./chart { Chart, Dashes, Drawing, Ribbon }
import ./crowding { crowding }
import ./curve { Curve, Estimate, Point, max_level }
import ./curves { CurveKind }
import ./drag { Drag, Gearing }
import ./plan { lasting, protected }
import ./plot { Scale, Spot, short }
import ./point_fields { PointFields, PointList, field_id }
import ./study { Study }
import ./typing { finish_typing }
import ./wording { age_name, level_name }
import ./workbench

table heading(kind: CurveKind) -> (Str, Str) {
  :survival => ("Survival", "The chance of living another year")
  :breeding => ("Offspring", "Eggs per female in an average year")
}

pub view CurveEditor(kind: CurveKind) {
  var drag: Drag? = none
  var chosen: Size = if kind == :survival { 0 } else { 2 }

  live curve = workbench.study.curves.curve(kind)

  // Undo can take away the point that was chosen.
  live selected: Size = min(@chosen, @curve.points.size - 1)
  live oldest = workbench.subject.oldest()

  // The scale goes by the kept curve, so that it holds still under a drag.
  live scale = scale_for(kind, workbench.kept.curves.curve(kind))
  live top = @scale.top().to_int_clamped(0, max_level)

  // So does the crowding.
  live rooms = crowding(workbench.kept.curves.curve(kind), @scale, kind)
  live is_crowded = @rooms.any(room => room is not none)

  fn moved(index: Size, point: Point) -> Study {
    workbench.study.with_curve(kind, @curve.with_point(index, point))
  }

  fn grab(index: Size, estimate: Estimate, press: PointerEvent) {
    if press.button != 0 or workbench.is_drafting { return }
    await finish_typing(press)
    @chosen = index
    @drag = Drag {
      pointer: press.id,
      index,
      estimate,
      from: @curve.points[index],
      x: press.client_x,
      y: press.client_y,
      can_go_sideways: estimate == :best and not @curve.is_pinned(index),
    }

    workbench.begin_drag(press.id)
  }

  fn follow(move: PointerEvent) {
    var held = @drag else return
    if held.pointer != move.id or not workbench.is_drafting { return }
    gearing = Gearing {
      pixels_per_year: move.width * age_axis.year_width(@oldest) / 100.0,
      pixels_per_level: move.height / @scale.top(),
      top: @top,
    }

    point = held.follow(move.client_x, move.client_y, gearing)
    workbench.try_out(move.id, moved(held.index, point))
    @drag = held
  }

  fn release(pointer: Int, is_kept: Bool) {
    if @drag?.pointer != pointer { return }
    @drag = none
    workbench.end_drag(pointer, is_kept)
  }

  fn nudge(index: Size, estimate: Estimate, key: KeyEvent) {
    point = nudged(@curve.points[index], estimate, kind, key) else return
    key.prevent_default()
    workbench.keep(moved(index, point))
  }

  <section class="panel {kind.name}" id={kind.name}>
    <header>
      <hgroup>
        <h2>{heading(kind).0}</h2>
        <p class="hint">
          {heading(kind).1}
          if kind == :survival and workbench.has_plan {
            <span class="planned">
              ", dashed with your plan" if workbench.planned.has_years { " in the long run" }
            </span>
          }
        </p>
      </hgroup>
      if @is_crowded {
        <PointList
          title={heading(kind).0}
          curve={workbench.kept.curves.curve(kind)}
          index={@selected}
          on.select={@chosen = value}
        />
      }
      <PointFields
        kind={kind}
        title={heading(kind).0}
        curve={@curve}
        index={@selected}
        on.change={workbench.keep(workbench.study.with_curve(kind, value))}
        on.select={@chosen = value}
      />
    </header>
    <Chart
      across={age_axis.ticks(@oldest)}
      up={@scale.ticks(level => if kind == :survival {
        "{short(level / 10.0)}%"
      } else {
        short(level)
      })}
      on.pointermove={follow(event)}
      on.pointerup={release(event.id, true)}
      on.pointercancel={release(event.id, false)}
    >
      <Drawing label="{heading(kind).0} by age">
        <Ribbon
          low={spots(@curve, :low, @scale)}
          best={spots(@curve, :best, @scale)}
          high={spots(@curve, :high, @scale)}
        />
        if kind == :survival and workbench.has_plan {
          <g class="planned"><Dashes spots={planned_survival(workbench.study)}/></g>
        }
      </Drawing>
      for index, point in @curve.points key index {
        <div
          class="point"
          class.selected={index == @selected}
          class.crowded={@rooms[index] is not none}
          style.--room="{@rooms[index] else 0.0}%"
          style.left="{age_axis.across(point.age, @oldest)}%"
          style.--best="{@scale.up(F64(point.best))}%"
        >
          for estimate in [Estimate.best, Estimate.high, Estimate.low] {
            // At zero, the low estimate has nowhere to go, and its handle would cover the axis.
            if estimate == :low and point.best == 0 { continue }

            // In a crowd, only the selected point has arrows.
            if estimate != :best and index != @selected and @rooms[index] is not none { continue }
            <div
              class="handle {estimate.name}"
              role="slider"
              tabindex={if estimate == :best or index == @selected { 0 } else { -1 }}
              aria-label="{heading(kind).0}, {age_name(point.age)}, {estimate.name} estimate"
              aria-orientation="vertical"
              aria-valuemin="0"
              aria-valuemax={max_level}
              aria-valuenow={point.level(estimate)}
              aria-valuetext={level_name(kind, point.level(estimate))}
              style.--at="{@scale.up(F64(point.level(estimate)))}%"
              on.focus={@chosen = index}
              on.pointerdown={await grab(index, estimate, event)}
              // Stet only has an element hold on to the pointer if it hears moves as well as the
              // press. They then bubble to the Chart, which follows them even outside the plot.
              on.pointermove={}
              on.keydown={nudge(index, estimate, event)}
              // Tabbing back to the fields would select every point on the way.
              on.keydown.enter.prevent={Window.focus(field_id(kind, estimate))}
            ></div>
          }
        </div>
      }
    </Chart>
    if kind == :survival {
      <p class="hint guide">
        "Drag ● for the best estimate, ▲ for the high and ▼ for the low. Drag ● sideways to change its age. Press Enter on one to type it."
      </p>
    }
  </section>
}

// The breeding chart always has room above its highest point, so that it can be pulled higher.
fn scale_for(kind: CurveKind, curve: Curve) -> Scale {
  if kind == :survival { return Scale { step: 250.0, last: 4 } }
  highest = curve.points.map(point => point.high).max() else 0
  Scale.reaching((F64(highest) * 1.15).clamp(50.0, F64(max_level)))
}

fn spots(curve: Curve, estimate: Estimate, scale: Scale) -> List<Spot> {
  curve.points.map(point => Spot {
    across: age_axis.across(point.age, curve.last_age()),
    up: scale.up(F64(point.level(estimate))),
  })
}

fn planned_survival(study: Study) -> List<Spot> {
  life = protected(study.life(:best), lasting(study.plan))
  List.filled_by(life.size, age => Spot {
    across: age_axis.across(age, study.subject.oldest()),
    up: life[age].survival_share() * 100.0,
  })
}

// Where an arrow key takes a point. It's none for any other key.
fn nudged(point: Point, estimate: Estimate, kind: CurveKind, key: KeyEvent) -> Point? {
  if key.ctrl or key.alt or key.meta { return none }
  step = (if kind == :survival { 5 } else { 1 }) * (if key.shift { 10 } else { 1 })
  match key.key {
    "ArrowUp" => point.pulled(estimate, min(point.level(estimate) + step, max_level))
    "ArrowDown" => point.pulled(estimate, max(point.level(estimate) - step, 0))
    "ArrowLeft" => Point { ..point, age: max(point.age - 1, 0) }
    "ArrowRight" => Point { ..point, age: point.age + 1 }
    else => none
  }
}
