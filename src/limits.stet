// What a program has to keep to, and whether a written step does.
import ./kiln { Controller, Kiln }
import ./schedule { Step }
import ./tolerance { Percent }

// All that the fitting goes by. The records and the free hours are left out, so that they can't
// change the numbers to key in.
pub data Limits { kiln: Kiln, controller: Controller, tolerance: Percent }

// One that a step can be written beyond.
pub type Limit = max_temp | room | max_rate | max_cooling | max_hold

pub spec fn is_within_limits(step: Step, limits: Limits) -> Bool {
  kiln = limits.kiln
  kiln.room <= step.target <= kiln.max_temp
    and step.rate <= (if step.target >= step.from { kiln.max_rate } else { kiln.max_cooling })
    and step.hold <= limits.controller.max_hold
}

pub fn Limits.broken_by(self, step: Step) -> Limit? {
  claim (result is none) == is_within_limits(step, self)

  if step.target > @kiln.max_temp { return :max_temp }
  if step.target < @kiln.room { return :room }
  if step.rate > @kiln.rate_limit(step.from, step.target) {
    return if step.target < step.from { :max_cooling } else { :max_rate }
  }

  if step.hold > @controller.max_hold { return :max_hold }
  none
}

// Why no rate that the controller takes will do for a step.
pub type RateProblem = all_too_fast | protected | too_slow

// The controller takes some rate that the kiln allows and that doesn't rush the ramp, and the
// step's own if that can't be changed.
pub spec fn can_be_keyed(step: Step, limits: Limits) -> Bool {
  (kiln, rate_step) = (limits.kiln, limits.controller.rate_step)
  rate_step <= (if step.target >= step.from { kiln.max_rate } else { kiln.max_cooling })
    and (not step.is_protected or step.rate % rate_step == 0)
    and (step.target == step.from or rate_step * 100 <= step.rate * (100 + limits.tolerance))
}

pub fn rate_problem(step: Step, limits: Limits) -> RateProblem? {
  claim (result is none) == can_be_keyed(step, limits)

  rate_step = limits.controller.rate_step
  if rate_step > limits.kiln.rate_limit(step.from, step.target) { return :all_too_fast }
  if step.is_protected and step.rate % rate_step != 0 { return :protected }
  if step.has_ramp() and rate_step * 100 > step.rate * (100 + limits.tolerance) { return :too_slow }
  none
}
