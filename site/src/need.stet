// How much a protection has to prevent to halt a decline.
import ./life_table { Chance, is_sustained }
import ./lineage {
  Lineage, a_plan_for_good_is_never_too_late, better_odds_leave_turtles, halts_decline, is_halted,
}
import ./plan { an_idle_plan_changes_nothing, lasting, protected, survival_under, with_effort }
import ./protection { Percent, Protection }

part proofs/need

// What a protection has to do for the population to hold steady.
pub type Need = nothing | at_least(Percent) | insufficient

pub fn Need.is_met_by(self, effort: Percent) -> Bool {
  match self {
    :nothing => true
    :at_least(least) => effort >= least
    :insufficient => false
  }
}

// What one protection needs, while the rest of the plan stays as it is.
pub fn need_within(lineage: Lineage, plan: [Protection], index: Size) -> Need {
  require index < plan.size, lineage.life[0].eggs == 0

  // Of the efforts up to its maximum, those that halt the decline are just those that meet the
  // need.
  claim every effort: Percent {
    if effort <= plan[index].maximum {
      is_halted(lineage, with_effort(plan, index, effort)) == result.is_met_by(effort)
    }
  }

  claim if result is :at_least(least) { 0 < least <= plan[index].maximum }

  prove every less: Percent {
    every more: Percent {
      if less <= more <= plan[index].maximum
          and is_halted(lineage, with_effort(plan, index, less)) {
        is_halted(lineage, with_effort(plan, index, more))
      }
    }
  } by {
    more_effort_never_hurts(lineage, plan, index, less, more)
  }

  if halts_decline(lineage, with_effort(plan, index, 0)) { return :nothing }
  var too_little: Percent = 0, enough = plan[index].maximum
  if not halts_decline(lineage, with_effort(plan, index, enough)) { return :insufficient }

  while enough - too_little > 1 {
    invariant is_halted(lineage, with_effort(plan, index, enough))
    invariant not is_halted(lineage, with_effort(plan, index, too_little))

    middle = (too_little + enough) / 2
    if halts_decline(lineage, with_effort(plan, index, middle)) {
      enough = middle
    } else {
      too_little = middle
    }
  }

  :at_least(enough)
}

// What a protection needs with no help from any other.
pub fn need_alone(lineage: Lineage, protection: Protection) -> Need {
  require lineage.life[0].eggs == 0

  // It's insufficient exactly when the population still declines, or dies out, at its maximum.
  claim (result is :insufficient) == not is_halted(lineage, protection.alone(protection.maximum))
  claim (result is :nothing) == is_sustained(lineage.life)
  claim if result is :at_least(least) { 0 < least <= protection.maximum }
  claim every effort: Percent {
    if effort <= protection.maximum {
      is_halted(lineage, protection.alone(effort)) == result.is_met_by(effort)
    }
  }

  // A protection that ends is never said to halt a decline.
  claim if protection.years.last is not none { result is not :at_least(_) }

  // With no effort, it's as if there were no plan.
  spec idle = with_effort([protection], 0, 0)
  proof a_plan_for_good_is_never_too_late(lineage, idle)
  proof an_idle_plan_changes_nothing(lineage.life, idle)

  need_within(lineage, [protection], 0)
}
