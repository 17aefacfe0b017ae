// How each of a study's protections measures up in the long run.
import ./growth { growth_factor }
import ./life_table { LifeTable }
import ./lineage { Lineage, is_halted, never_dies_out, starts_too_late }
import ./need { Need, need_alone, need_within }
import ./plan { lasting, protected, with_effort }
import ./protection { Percent, Protection }
import ./rounding { is_nearly_exact, the_verdict_is_nearly_exact }
import ./study { Study }

pub data Assessment {
  protection: Protection,
  // What it needs on its own, on each estimate.
  low: Need,
  best: Need,
  high: Need,
  // What it needs alongside the rest of the plan, on the best estimate.
  with_others: Need,
  // The growth that it gives on its own at its maximum, on the best estimate.
  factor_at_maximum: F64,
  // Even then, it leaves no turtle who can ever lay, only because it starts so late.
  is_too_late: Bool,
}

spec fn is_nearly_right(need: Need, lineage: Lineage, protection: Protection) -> Bool {
  fullest = protection.alone(protection.maximum)
  if never_dies_out(lineage, fullest) {
    is_nearly_exact(need != :insufficient, lineage.life, lasting(fullest))
  } else {
    need == :insufficient
  }
}

pub fn assess(study: Study) -> List<Assessment> {
  claim result.size == study.plan.size

  // Each protection is reported with its own need, on the study's unprotected curves.
  claim every i, protection in study.plan {
    result[i].protection == protection
      and result[i].low == need_alone(study.lineage(:low), protection)
      and result[i].best == need_alone(study.lineage(:best), protection)
      and result[i].high == need_alone(study.lineage(:high), protection)
  }

  // "Just enough" is just enough. With the other efforts as planned, those of this protection that
  // halt the decline on the best estimates are exactly those that meet its need.
  claim every i, protection in study.plan {
    every effort: Percent {
      if effort <= protection.maximum {
        result[i].with_others.is_met_by(effort)
          == is_halted(study.lineage(:best), with_effort(study.plan, i, effort))
      }
    }
  }

  // Likewise on its own, on each estimate. So no effort is said to halt a decline if the turtles
  // would die out all the same.
  claim every i, protection in study.plan {
    every effort: Percent {
      if effort <= protection.maximum {
        alone = protection.alone(effort)
        result[i].low.is_met_by(effort) == is_halted(study.lineage(:low), alone)
          and result[i].best.is_met_by(effort) == is_halted(study.lineage(:best), alone)
          and result[i].high.is_met_by(effort) == is_halted(study.lineage(:high), alone)
      }
    }
  }

  // It never asks for more than the protection can do.
  claim every i, protection in study.plan {
    if result[i].with_others is :at_least(least) { 0 < least <= protection.maximum }
  }

  // The growth at its maximum owes nothing to the rest of the plan.
  claim every i, protection in study.plan {
    identical(
      result[i].factor_at_maximum,
      growth_factor(protected(study.life(:best), lasting(protection.alone(protection.maximum)))),
    )
  }

  // A card says "insufficient" just when that growth isn't enough, or it's too late.
  claim every i, protection in study.plan {
    fullest = protection.alone(protection.maximum)
    result[i].is_too_late == starts_too_late(study.lineage(:best), fullest)
      and (result[i].best is :insufficient)
        == (result[i].is_too_late or not (result[i].factor_at_maximum >= 1.0))
  } by {
    lineage.a_sustained_egg_can_lay(
      protected(study.life(:best), lasting(protection.alone(protection.maximum)))
    )
  }

  // "Insufficient" is the exact answer too, but for a near tie.
  claim every i, protection in study.plan {
    is_nearly_right(result[i].low, study.lineage(:low), protection)
      and is_nearly_right(result[i].best, study.lineage(:best), protection)
      and is_nearly_right(result[i].high, study.lineage(:high), protection)
  } by {
    // The same bound applies to each estimate's life table.
    at_maximum = lasting(protection.alone(protection.maximum))
    the_verdict_is_nearly_exact(study.life(:low), at_maximum)
    the_verdict_is_nearly_exact(study.life(:best), at_maximum)
    the_verdict_is_nearly_exact(study.life(:high), at_maximum)
  }

  // Today's turtles are the same on each estimate, so a drag only has to find them once.
  best = study.lineage(:best)
  (low, high) =
    (Lineage { ..best, life: study.life(:low) }, Lineage { ..best, life: study.life(:high) })
  List.filled_by(study.plan.size, i => {
    protection = study.plan[i]
    Assessment {
      protection,
      low: need_alone(low, protection),
      best: need_alone(best, protection),
      high: need_alone(high, protection),
      with_others: need_within(best, study.plan, i),
      factor_at_maximum: factor_alone(best.life, protection, protection.maximum),
      is_too_late: starts_too_late(best, protection.alone(protection.maximum)),
    }
  })
}

pub fn factor_alone(life: LifeTable, protection: Protection, effort: Percent) -> F64 {
  growth_factor(protected(life, lasting(protection.alone(effort))))
}
