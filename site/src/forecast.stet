// What becomes of a study's population under a plan.
import ./curve { Estimate }
import ./growth { growth_factor }
import ./population { Population, project }
import ./protection { Protection, protected }
import ./study { Study }

pub const horizon = 100

pub type Year = Int where 0 <= it <= horizon

// `females` and `adults` have an entry for today and for each year up to the horizon.
pub data Future { factor: F64, females: List<Population>, adults: List<F64> }

pub data Forecast { low: Future, best: Future, high: Future }

pub fn Forecast.new(study: Study, plan: [Protection]) -> Forecast {
  Forecast {
    low: future(study, plan, :low),
    best: future(study, plan, :best),
    high: future(study, plan, :high),
  }
}

fn future(study: Study, plan: [Protection], estimate: Estimate) -> Future {
  life = protected(study.life(estimate), plan)
  females = project(study.today(), life, horizon)
  adults = females.map(year => study.adults_in(year))
  Future { factor: growth_factor(life), females, adults }
}

pub table Trend | label: Str {
  doomed        | "Dying out"
  declining     | "Declining"
  steady        | "Holding steady"
  recovering    | "Recovering"
}

// However slow a decline is, it's never called steady.
pub fn trend(factor: F64) -> Trend {
  claim (result is :steady | :recovering) == (factor >= 1.0)

  if factor >= 1.001 { return :recovering }
  if factor >= 1.0 { return :steady }
  if factor > 0.0 { :declining } else { :doomed }
}
