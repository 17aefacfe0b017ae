// How each of a study's protections measures up.
import ./growth { growth_factor }
import ./life_table { LifeTable }
import ./protection { Need, Percent, Protection, need_alone, need_within, protected }
import ./study { Study }

pub data Assessment {
  protection: Protection,
  // What it needs on its own, on each estimate.
  low: Need,
  best: Need,
  high: Need,
  // What it needs alongside the rest of the plan, on the best estimate.
  with_others: Need,
  // The growth that it gives on its own at its maximum, on the best estimate.
  factor_at_maximum: F64,
}

pub fn assess(study: Study) -> List<Assessment> {
  claim result.size == study.plan.size

  // Each protection is reported with its own need, on the study's unprotected curves.
  claim every i, protection in study.plan {
    result[i].protection == protection
      and result[i].low == need_alone(study.life(:low), protection)
      and result[i].best == need_alone(study.life(:best), protection)
      and result[i].high == need_alone(study.life(:high), protection)
  }

  (low, best, high) = (study.life(:low), study.life(:best), study.life(:high))
  List.filled_by(study.plan.size, i => {
    protection = study.plan[i]
    Assessment {
      protection,
      low: need_alone(low, protection),
      best: need_alone(best, protection),
      high: need_alone(high, protection),
      with_others: need_within(best, study.plan, i),
      factor_at_maximum: factor_alone(best, protection, protection.maximum),
    }
  })
}

pub fn factor_alone(life: LifeTable, protection: Protection, effort: Percent) -> F64 {
  growth_factor(protected(life, [Protection { ..protection, effort }]))
}
