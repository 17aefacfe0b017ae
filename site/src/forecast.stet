// What becomes of a study's population under a plan.
import ./curve { Estimate }
import ./growth { growth_factor }
import ./life_table { better_odds_never_hurt, is_sustained }
import ./lineage {
  a_sustained_egg_can_lay, better_odds_leave_turtles, is_halted, never_dies_out, starts_too_late,
}
import ./plan { an_idle_plan_changes_nothing, has_years, in_year, lasting, protected, yearly_lives }
import ./population { Population, is_projection, project }
import ./protection { Protection }
import ./rounding { is_nearly_exact, the_verdict_is_nearly_exact }
import ./study { Study, verdicts_stay_in_order }
import ./trend { Trend, trend }

pub const horizon = 100

pub type Year = Int where 0 <= it <= horizon

// `females` and `adults` have an entry for today and for each year up to the horizon.
pub data Future { factor: F64, trend: Trend, females: List<Population>, adults: List<F64> }

// `has_years` says that some of its plan starts late or ends.
pub data Forecast { low: Future, best: Future, high: Future, has_years: Bool }

// This future starts from the study's population today, and each year follows from the one before
// by this estimate, under the protections in force that year. Its adults go with them, and its
// growth is that of the protections that last.
spec fn Future.follows(self, study: Study, estimate: Estimate, plan: [Protection]) -> Bool {
  life = study.life(estimate)
  is_projection(@females, study.today(), yearly_lives(life, plan, horizon))
    and @adults.size == horizon + 1
    and (every year in 0..=horizon { identical(@adults[year], study.adults_in(@females[year])) })
    and identical(@factor, growth_factor(protected(life, lasting(plan))))
    and (@factor >= 1.0) == is_sustained(protected(life, lasting(plan)))
    and (@trend is :doomed(:too_late)) == starts_too_late(study.lineage(estimate), plan)
    and @trend.halts_decline() == is_halted(study.lineage(estimate), plan)
}

pub fn Forecast.new(study: Study, plan: [Protection]) -> Forecast {
  // Each future steps its own estimate, under the plan.
  claim result.low.follows(study, :low, plan)
  claim result.best.follows(study, :best, plan)
  claim result.high.follows(study, :high, plan)
  claim result.has_years == has_years(plan)

  // A lower estimate never gives a happier verdict.
  claim if result.low.factor >= 1.0 { result.best.factor >= 1.0 }
  claim if result.best.factor >= 1.0 { result.high.factor >= 1.0 }
  claim if result.low.trend.halts_decline() { result.best.trend.halts_decline() }
  claim if result.best.trend.halts_decline() { result.high.trend.halts_decline() }

  proof verdicts_stay_in_order(study, lasting(plan))
  proof better_odds_leave_turtles(study.lineage(:best), plan, study.lineage(:low), plan)
  proof better_odds_leave_turtles(study.lineage(:high), plan, study.lineage(:best), plan)
  Forecast {
    low: future(study, plan, :low),
    best: future(study, plan, :best),
    high: future(study, plan, :high),
    has_years: has_years(plan),
  }
}

fn future(study: Study, plan: [Protection], estimate: Estimate) -> Future {
  claim result.follows(study, estimate, plan)
  claim is_nearly_exact(result.factor >= 1.0, study.life(estimate), lasting(plan)) by {
    the_verdict_is_nearly_exact(study.life(estimate), lasting(plan))
  }

  // No plan makes a steady population decline.
  claim if is_sustained(study.life(estimate)) { result.factor >= 1.0 } by {
    better_odds_never_hurt(protected(study.life(estimate), lasting(plan)), study.life(estimate))
  }

  // A decline that's said to be halted doesn't come back, however long you wait.
  claim every year: Int {
    if year > horizon and result.factor >= 1.0 {
      is_sustained(protected(study.life(estimate), in_year(plan, year)))
    }
  }

  // Nor do its turtles ever die out.
  claim if result.trend.halts_decline() { never_dies_out(study.lineage(estimate), plan) }

  // Only a forecast that's empty has vanished.
  claim if result.trend is :doomed(:vanished) {
    every count in result.females[horizon] { count == 0.0 }
  }

  lineage = study.lineage(estimate)
  females = project(study.today(), yearly_lives(lineage.life, plan, horizon))
  adults = females.map(year => study.adults_in(year))
  long_run = protected(lineage.life, lasting(plan))
  proof a_sustained_egg_can_lay(long_run)
  factor = growth_factor(long_run)
  is_too_late = starts_too_late(lineage, plan)
  is_emptied = not has_years(plan) and females[horizon].all(count => count == 0.0)
  Future { factor, trend: trend(factor, is_too_late, is_emptied), females, adults }
}

// Until the first protection with any effort starts, the forecast is the one with no plan.
pub proof fn nothing_changes_before_the_start(
  study: Study,
  plan: [Protection],
  estimate: Estimate,
  year: Year,
) {
  require every it in plan { it.effort == 0 or it.years.first > year }

  spec planned = future(study, plan, estimate)
  spec unplanned = future(study, [], estimate)
  claim identical(planned.females[year], unplanned.females[year])
  claim identical(planned.adults[year], unplanned.adults[year])

  if year > 0 {
    nothing_changes_before_the_start(study, plan, estimate, year - 1)
    an_idle_plan_changes_nothing(study.life(estimate), in_year(plan, year))
  }
}

// The first year after today with under one adult, if there is one.
pub fn Future.first_year_under_one(self) -> Size? {
  claim if result is some(first) { 1 <= first < @adults.size and @adults[first] < 1.0 }
  claim every year in 1..@adults.size {
    if @adults[year] < 1.0 { result is some(first) and first <= year }
  }

  for year in 1..@adults.size {
    if @adults[year] < 1.0 { return year }
  }

  none
}
