// The headline: which way the population is going, and how sure that is.
import ./forecast { trend }
import ./wording { confidence, pace, yearly_change }
import ./workbench

pub view Verdict() {
  live factor = workbench.planned.best.factor

  <div class="verdict {trend(@factor).name}">
    <p class="premise">
      if workbench.has_plan { "With your plan" } else { "With no protection" }
      ", in the long run"
    </p>
    <h2 id="trend">{trend(@factor).label}</h2>
    <p class="rate"><strong id="rate">{yearly_change(@factor)}</strong>" a year"</p>
    <p id="pace">"{pace(@factor)} {confidence(workbench.planned)}"</p>
    <dl id="range">
      <div><dt>"Low"</dt><dd>{yearly_change(workbench.planned.low.factor)}</dd></div>
      <div><dt>"High"</dt><dd>{yearly_change(workbench.planned.high.factor)}</dd></div>
    </dl>
  </div>
}
