// Whether a written step is within what the kiln and its controller can do.
import ./kiln { Controller, Kiln }
import ./merging { Percent }
import ./schedule { Step }

pub type Limit = max_temp | room | max_rate | max_cooling | max_hold

pub spec fn is_within_limits(step: Step, kiln: Kiln, controller: Controller) -> Bool {
  kiln.room <= step.target <= kiln.max_temp
    and step.rate <= (if step.target >= step.from { kiln.max_rate } else { kiln.max_cooling })
    and step.hold <= controller.max_hold
}

pub fn broken_limit(step: Step, kiln: Kiln, controller: Controller) -> Limit? {
  claim (result is none) == is_within_limits(step, kiln, controller)

  if step.target > kiln.max_temp { return :max_temp }
  if step.target < kiln.room { return :room }
  if step.rate > kiln.rate_limit(step.from, step.target) {
    return if step.target < step.from { :max_cooling } else { :max_rate }
  }

  if step.hold > controller.max_hold { return :max_hold }
  none
}

// Why no rate that the controller takes will do for a step.
pub type RateProblem = all_too_fast | protected | too_slow

// The controller takes some rate that the kiln allows and that doesn't rush the ramp, and the
// step's own if that can't be changed.
pub spec fn can_be_keyed(step: Step, kiln: Kiln, controller: Controller, tolerance: Int) -> Bool {
  controller.rate_step <= (if step.target >= step.from { kiln.max_rate } else { kiln.max_cooling })
    and (not step.is_protected or step.rate % controller.rate_step == 0)
    and (step.target == step.from or controller.rate_step * 100 <= step.rate * (100 + tolerance))
}

pub fn rate_problem(
  step: Step,
  kiln: Kiln,
  controller: Controller,
  tolerance: Percent,
) -> RateProblem? {
  claim (result is none) == can_be_keyed(step, kiln, controller, tolerance)

  if controller.rate_step > kiln.rate_limit(step.from, step.target) { return :all_too_fast }
  if step.is_protected and step.rate % controller.rate_step != 0 { return :protected }
  if step.has_ramp() and controller.rate_step * 100 > step.rate * (100 + tolerance) {
    return :too_slow
  }

  none
}
