// The headline: which way the population is going, and how sure that is.
import ./prospects { prospects }
import ./trend { Trend }
import ./wording { yearly_change }
import ./workbench

// `tone` is the class that colors the verdict.
data Look { heading: Str, tone: Literal }

table look_of(trend: Trend) -> Look {
  :doomed(_)  => Look { heading: "Dying out", tone: "doomed" }
  :declining  => Look { heading: "Declining", tone: "declining" }
  :steady     => Look { heading: "Holding steady", tone: "steady" }
  :recovering => Look { heading: "Recovering", tone: "recovering" }
}

live look = look_of(workbench.planned.best.trend)

pub view Verdict() {
  live factor = workbench.planned.best.factor
  live has_an_end = workbench.study.plan.any(it => it.effort > 0 and it.years.last is not none)

  // Sliding a protection that has years can bring in the longer sentences. Their room is kept even
  // while it has no effort, so that nothing moves under that drag.
  live needs_room = workbench.study.plan.any(it => not it.years.is_always())

  <div class="verdict {@look.tone}" class.roomy={@needs_room}>
    <p class="premise">
      if @has_an_end {
        "With what lasts of your plan"
      } else if workbench.has_plan {
        "With your plan"
      } else {
        "With no protection"
      }
      ", in the long run"
    </p>
    <h2 id="trend">{@look.heading}</h2>
    <p class="rate"><strong id="rate">{yearly_change(@factor)}</strong>" a year"</p>
    <p id="pace">{prospects(workbench.planned)}</p>
    <dl id="range">
      <div><dt>"Low"</dt><dd>{yearly_change(workbench.planned.low.factor)}</dd></div>
      <div><dt>"High"</dt><dd>{yearly_change(workbench.planned.high.factor)}</dd></div>
    </dl>
  </div>
}

// On a narrow screen the outlook scrolls away, so this keeps the verdict in sight.
pub view VerdictBar() {
  live factor = workbench.planned.best.factor

  <p class="bar {@look.tone}" id="verdict-bar" aria-hidden="true">
    <span>
      <b>{@look.heading}</b> if workbench.has_plan { " with your plan" }
    </span>
    <span><strong>{yearly_change(@factor)}</strong> " a year"</span>
  </p>
}
