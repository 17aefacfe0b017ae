// The study that's open, and what follows from it.
import ./forecast { Forecast }
import ./species { Species }
import ./study { Study }

pub var species = Species.loggerhead
pub live study = Study(@species)

pub live has_plan = @study.plan.any(protection => protection.effort > 0)
pub live unprotected = Forecast(@study, [])
pub live planned = if @has_plan { Forecast(@study, @study.plan) } else { @unprotected }

pub fn choose(chosen: Species) { @species = chosen }
