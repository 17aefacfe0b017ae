// How each of a study's protections measures up in the long run.
import ./curve { Estimate }
import ./growth { growth_factor }
import ./life_table { LifeTable, is_sustained }
import ./lineage { never_dies_out }
import ./protection {
  Need, Percent, Protection, lasting, need_alone, need_within, protected, with_effort,
}
import ./rounding { is_nearly_exact, the_verdict_is_nearly_exact }
import ./study { Study }

pub data Assessment {
  protection: Protection,
  // What it needs on its own, on each estimate.
  low: Need,
  best: Need,
  high: Need,
  // What it needs alongside the rest of the plan, on the best estimate.
  with_others: Need,
  // The growth that it gives on its own at its maximum, on the best estimate.
  factor_at_maximum: F64,
}

spec fn is_safe(study: Study, estimate: Estimate, is_halted: Bool, plan: [Protection]) -> Bool {
  if is_halted {
    never_dies_out(study.life(estimate), study.oldest_today(), plan)
  }
}

pub fn assess(study: Study) -> List<Assessment> {
  claim result.size == study.plan.size

  // Each protection is reported with its own need, on the study's unprotected curves.
  claim every i, protection in study.plan {
    result[i].protection == protection
      and result[i].low == need_alone(study.life(:low), protection)
      and result[i].best == need_alone(study.life(:best), protection)
      and result[i].high == need_alone(study.life(:high), protection)
  }

  // "Just enough" is just enough. With the other efforts as planned, those of this protection that
  // halt the decline on the best estimates are exactly those that meet its need.
  claim every i, protection in study.plan {
    every effort: Percent {
      if effort <= protection.maximum {
        result[i].with_others.is_met_by(effort)
          == is_sustained(protected(study.life(:best), lasting(with_effort(study.plan, i, effort))))
      }
    }
  }

  // No effort is said to halt a decline if the turtles would die out all the same.
  claim every i, protection in study.plan {
    every effort: Percent {
      if effort <= protection.maximum {
        alone = with_effort([protection], 0, effort)
        is_safe(study, :low, result[i].low.is_met_by(effort), alone)
          and is_safe(study, :best, result[i].best.is_met_by(effort), alone)
          and is_safe(study, :high, result[i].high.is_met_by(effort), alone)
          and is_safe(
            study,
            :best,
            result[i].with_others.is_met_by(effort),
            with_effort(study.plan, i, effort),
          )
      }
    }
  }

  // It never asks for more than the protection can do.
  claim every i, protection in study.plan {
    if result[i].with_others is :at_least(least) { 0 < least <= protection.maximum }
  }

  // The growth at its maximum owes nothing to the rest of the plan.
  claim every i, protection in study.plan {
    identical(
      result[i].factor_at_maximum,
      growth_factor(protected(study.life(:best), protection.alone(protection.maximum))),
    )
  }

  // A card never says "insufficient" beside a growth that would be enough, or the reverse.
  claim every found in result {
    (found.best is :insufficient) == not (found.factor_at_maximum >= 1.0)
  }

  // "Insufficient" is the exact answer too, but for a near tie.
  claim every i, protection in study.plan {
    fullest = protection.alone(protection.maximum)
    is_nearly_exact(result[i].low != :insufficient, study.life(:low), fullest)
      and is_nearly_exact(result[i].best != :insufficient, study.life(:best), fullest)
      and is_nearly_exact(result[i].high != :insufficient, study.life(:high), fullest)
  } by {
    // The same bound applies to each estimate's life table.
    at_maximum = protection.alone(protection.maximum)
    the_verdict_is_nearly_exact(study.life(:low), at_maximum)
    the_verdict_is_nearly_exact(study.life(:best), at_maximum)
    the_verdict_is_nearly_exact(study.life(:high), at_maximum)
  }

  (low, best, high) = (study.life(:low), study.life(:best), study.life(:high))
  List.filled_by(study.plan.size, i => {
    protection = study.plan[i]
    Assessment {
      protection,
      low: need_alone(low, protection),
      best: need_alone(best, protection),
      high: need_alone(high, protection),
      with_others: need_within(best, study.plan, i),
      factor_at_maximum: factor_alone(best, protection, protection.maximum),
    }
  })
}

pub fn factor_alone(life: LifeTable, protection: Protection, effort: Percent) -> F64 {
  growth_factor(protected(life, protection.alone(effort)))
}
