// Every protection on one chart: the growth that it gives on its own, as its effort rises.
import ./assessment { factor_alone }
import ./chart { Chart, Dot, Drawing, Line }
import ./findings { title }
import ./plot { Scale, Spot, Tick, short }
import ./protection { Protection }
import ./wording { yearly_change }
import ./workbench

const effort_step = 5

live life = workbench.study.life(:best)

// The scale always includes the line between decline and growth, with a little room on each side.
live scale = {
  highest = workbench.assessments.map(found => percent(found.factor_at_maximum)).max() else 0.0
  Scale.spanning(min(percent(workbench.unprotected.best.factor), -0.5), max(highest, 0.5))
}

pub view Comparison() {
  <figure id="comparison">
    <h3>"Yearly growth " <small>"with one protection alone, on the best estimates"</small></h3>
    <ul class="legend">
      for protection in workbench.study.plan {
        <li class="ink-{protection.id}">{title(protection)}</li>
      }
    </ul>
    <Chart across={effort_ticks()} up={@scale.ticks(signed)}>
      <div class="decline" style.height="{@scale.up(0.0)}%"><span>"Declining"</span></div>
      <Drawing label="Yearly growth against the share of deaths prevented">
        for protection in workbench.study.plan {
          <g class="trace ink-{protection.id}"><Line spots={trace_of(protection)}/></g>
        }
      </Drawing>
      for found in workbench.assessments key found.protection.id {
        maximum = found.protection.maximum
        <div class="trace ink-{found.protection.id}">
          <Dot
            spot={Spot { across: F64(maximum), up: @scale.up(percent(found.factor_at_maximum)) }}
            data-tip="{title(found.protection)}: {yearly_change(found.factor_at_maximum)} a year at its maximum"
          />
          if found.best is :at_least(least) {
            <span class="crossing" style.left="{least}%" style.bottom="{@scale.up(0.0)}%">
              "{least}%"
            </span>
          }
        </div>
      }
    </Chart>
    <figcaption class="hint">
      "Share of deaths prevented. Each line ends at the protection’s maximum."
      if workbench.study.plan.any(protection => protection.years.last is not none) {
        " One with a last year doesn’t change the long run, so its line is flat."
      }
      if workbench.assessments.any(found => found.is_too_late) {
        " One that starts too late can’t halt the decline, however high its line."
      }
    </figcaption>
  </figure>
}

fn trace_of(protection: Protection) -> List<Spot> {
  List.filled_by(protection.maximum.ceil_div(effort_step) + 1, step => {
    effort = min(step * effort_step, protection.maximum)
    Spot { across: F64(effort), up: @scale.up(percent(factor_alone(@life, protection, effort))) }
  })
}

fn percent(factor: F64) -> F64 { (factor - 1.0) * 100.0 }

fn signed(change: F64) -> Text {
  sign = if change > 0.0 { "+" } else if change < 0.0 { "−" } else { "" }
  "{sign}{short(change.abs())}%"
}

fn effort_ticks() -> List<Tick> {
  [0, 25, 50, 75, 100].map(effort => Tick { label: "{effort}%", at: F64(effort) })
}
