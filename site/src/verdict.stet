// The headline: which way the population is going, and how sure that is.
import ./wording { prospects, yearly_change }
import ./workbench
import ./years { Years }

live direction = workbench.planned.best.direction()

pub view Verdict() {
  live factor = workbench.planned.best.factor
  live has_an_end = workbench.study.plan.any(it => it.effort > 0 and it.years.last is not none)

  // This takes no notice of the efforts, so that it doesn't change as one is slid.
  live has_years = workbench.study.plan.any(it => it.years != Years {})

  <div class="verdict {@direction.name}" class.has-years={@has_years}>
    <p class="premise">
      if @has_an_end {
        "With what lasts of your plan"
      } else if workbench.has_plan {
        "With your plan"
      } else {
        "With no protection"
      }
      ", in the long run"
    </p>
    <h2 id="trend">{@direction.label}</h2>
    <p class="rate"><strong id="rate">{yearly_change(@factor)}</strong>" a year"</p>
    <p id="pace">{prospects(workbench.planned, workbench.plan_has_years)}</p>
    <dl id="range">
      <div><dt>"Low"</dt><dd>{yearly_change(workbench.planned.low.factor)}</dd></div>
      <div><dt>"High"</dt><dd>{yearly_change(workbench.planned.high.factor)}</dd></div>
    </dl>
  </div>
}

// On a narrow screen the outlook scrolls away, so this keeps the verdict in sight.
pub view VerdictBar() {
  live factor = workbench.planned.best.factor

  <p class="bar {@direction.name}" id="verdict-bar" aria-hidden="true">
    <span>
      <b>{@direction.label}</b> if workbench.has_plan { " with your plan" }
    </span>
    <span><strong>{yearly_change(@factor)}</strong> " a year"</span>
  </p>
}
