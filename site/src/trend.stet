// Which way a population goes in the long run. It's decided here once, and the verdict's heading,
// color and sentences all go by it.

pub type Trend = doomed(Doom) | declining | steady | recovering

// Why a population is dying out.
pub type Doom =
  // An egg could live to lay under what lasts of the plan, but no turtle who can lay is left.
  | too_late
  // No hatchling lives to lay, even under what lasts of the plan.
  | none_lays
  // It would grow, but today's young are too few for a float, so its forecast has no turtle in it.
  | vanished

// `is_too_late` is `starts_too_late`'s answer, and `is_emptied` says that the forecast ends with no
// turtle, with no delay to blame for it.
pub fn trend(factor: F64, is_too_late: Bool, is_emptied: Bool) -> Trend {
  // However slow a decline is, it's never called steady.
  claim (result is :steady | :recovering) == (factor >= 1.0 and not is_too_late and not is_emptied)
  claim result.halts_decline() == (factor >= 1.0 and not is_too_late)
  claim (result is :doomed(:too_late)) == is_too_late
  claim if result is :doomed(:vanished) { is_emptied }

  if is_too_late { return :doomed(:too_late) }
  if factor >= 1.0 and is_emptied { return :doomed(:vanished) }
  if factor >= 1.001 { return :recovering }
  if factor >= 1.0 { return :steady }
  if factor > 0.0 { :declining } else { :doomed(:none_lays) }
}

// Turtles count however few they are, as they do for the protections' needs, so a decline is halted
// even where they've vanished from the forecast. Only the verdict itself won't call that a
// recovery, since the chart beside it is empty.
pub fn Trend.halts_decline(self) -> Bool { self is :steady | :recovering | :doomed(:vanished) }
