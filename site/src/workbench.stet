// The study that's open, and what follows from it.
import ./assessment { assess }
import ./forecast { Forecast }
import ./species { Species }
import ./study { Study }

pub var species = Species.loggerhead
var studies = Map<Species, Study>()

// A gesture, such as a drag, shows its changes in a draft, which is kept only if it finishes.
var draft: Study? = none

pub live kept = @studies.get(@species) else Study(@species)
pub live study = @draft else @kept
pub live is_drafting = @draft is not none

pub live has_plan = @study.plan.any(protection => protection.effort > 0)
pub live unprotected = Forecast(@study, [])
pub live planned = if @has_plan { Forecast(@study, @study.plan) } else { @unprotected }
pub live assessments = assess(@study)

pub fn choose(chosen: Species) {
  drop_draft()
  @species = chosen
}

pub fn keep(changed: Study) {
  @studies[changed.species] = changed
  drop_draft()
}

pub fn try_out(changed: Study) { @draft = changed }
pub fn keep_draft() { keep(@study) }
pub fn drop_draft() { @draft = none }
