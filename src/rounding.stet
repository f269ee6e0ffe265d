// Rounding a rate to one that the controller takes, and when there's none that will do.
import ./limits { Limits }
import ./schedule { Step }
import ./tolerance { WrittenRates, is_amid_ramps, ramps_are_within, rates_within_tolerance }
import ./units { Rate }

// Why no rate that the controller takes will do for a step.
pub type RateProblem = all_too_fast | protected | too_slow

// The controller takes some rate that the kiln allows and that doesn't rush the ramp, and the
// step's own if that can't be changed.
pub spec fn can_be_keyed(step: Step, limits: Limits) -> Bool {
  (kiln, rate_step) = (limits.kiln, limits.controller.rate_step)
  rate_step <= (if step.target >= step.from { kiln.max_rate } else { kiln.max_cooling })
    and (not step.is_protected or step.rate % rate_step == 0)
    and (step.target == step.from or rate_step * 100 <= step.rate * (100 + limits.tolerance))
}

pub fn rate_problem(step: Step, limits: Limits) -> RateProblem? {
  claim (result is none) == can_be_keyed(step, limits)

  rate_step = limits.controller.rate_step
  if rate_step > limits.kiln.rate_limit(step.from, step.target) { return :all_too_fast }
  if step.is_protected and step.rate % rate_step != 0 { return :protected }
  if step.has_ramp() and rate_step * 100 > step.rate * (100 + limits.tolerance) { return :too_slow }
  none
}

// The step that stands for these could be keyed in at this rate.
spec fn may_round_to(merged: Step, rate: Int, steps: [Step], limits: Limits) -> Bool {
  kiln = limits.kiln
  rate % limits.controller.rate_step == 0
    and 0 < rate <= (if merged.target >= merged.from { kiln.max_rate } else { kiln.max_cooling })
    and (ramps_are_within(steps, merged.rate, 0) or ramps_are_within(steps, rate, limits.tolerance))
    and every step in steps {
      step.target == step.from or rate * 100 <= step.rate * (100 + limits.tolerance)
    }
}

// It may round to this rate, and to no nearer one.
pub spec fn rounds_to(merged: Step, rate: Int, steps: [Step], limits: Limits) -> Bool {
  may_round_to(merged, rate, steps, limits) and every other: Int {
    if may_round_to(merged, other, steps, limits) { is_as_near(rate, other, merged.rate) }
  }
}

// The first is no further from the rate than the other, and is the slower if they're as far.
spec fn is_as_near(first: Int, other: Int, rate: Int) -> Bool {
  (first - rate).abs() < (other - rate).abs()
    or (first - rate).abs() == (other - rate).abs() and first <= other
}

// Returns the rate to key in for the step that stands for these, which may be just one.
pub fn rounded_rate(merged: Step, steps: [Step], limits: Limits) -> Rate {
  proved require is_amid_ramps(merged, steps)
  proved require ramps_are_within(steps, merged.rate, limits.tolerance)
  claim rounds_to(merged, result, steps, limits)
  claim if merged.rate <= limits.kiln.rate_limit(merged.from, merged.target) {
    (result - merged.rate).abs() < limits.controller.rate_step
  }

  // The merged rate is amid the written ones, so starting from it doesn't widen them.
  var written = WrittenRates.of(merged.rate)
  for at, step in steps {
    invariant written.slowest <= merged.rate <= written.fastest
    invariant every each in steps[..at] {
      each.target == each.from or written.slowest <= each.rate <= written.fastest
    }

    invariant merged.target == merged.from
      or any each in steps { each.target != each.from and each.rate <= written.slowest }
    invariant merged.target == merged.from
      or any each in steps { each.target != each.from and each.rate >= written.fastest }

    if step.has_ramp() { written = written.including(step.rate) }
  }

  (lowest, highest) = rates_to_round_to(merged, written, limits)
  nearest_multiple(merged.rate, limits.controller.rate_step, lowest, highest)
}

// There's some rate to round to, for ramps at the written rates that go the same way as this step.
pub fn has_multiple(step: Step, written: WrittenRates, limits: Limits) -> Bool {
  // Any rate that they can merge at is a multiple of 1, and checking would slow the search by a
  // tenth.
  if limits.controller.rate_step == 1 { return true }

  (lowest, highest) = rates_to_round_to(step, written, limits)
  lowest.round_up(limits.controller.rate_step) <= highest
}

// The lowest and highest that a step's rate may be once it's rounded, if it stands for ramps at the
// written rates. If those are all the same, merging changed nothing, so it's rounded as each of
// them would be alone: the tolerance only limits how much faster it gets.
fn rates_to_round_to(step: Step, written: WrittenRates, limits: Limits) -> (Int, Int) {
  limit = limits.kiln.rate_limit(step.from, step.target)
  if not step.has_ramp() { return (1, limit) }
  (lowest, highest) = rates_within_tolerance(written, limits.tolerance)
  (if written.slowest == written.fastest { 1 } else { max(lowest, 1) }, min(highest, limit))
}

// Returns the multiple of `rate_step` that's nearest the rate, of those from `lowest` to `highest`.
// Halfway between two, it's the slower.
fn nearest_multiple(rate: Rate, rate_step: Rate, lowest: Rate, highest: Rate) -> Rate {
  require lowest.round_up(rate_step) <= highest
  claim result % rate_step == 0 and lowest <= result <= highest
  claim every other in lowest..highest + 1 {
    if other % rate_step == 0 { is_as_near(result, other, rate) }
  }

  claim if lowest <= rate <= highest { (result - rate).abs() < rate_step }

  nearest = (rate + (rate_step - 1) / 2) / rate_step * rate_step
  nearest.clamp(lowest.round_up(rate_step), highest / rate_step * rate_step)
}
