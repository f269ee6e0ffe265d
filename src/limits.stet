// Whether a written step is within what the kiln and its controller can do.
import ./kiln { Controller, Kiln }
import ./schedule { Step }

pub type Limit = max_temp | room | max_rate | max_cooling | max_hold

pub spec fn is_within_limits(step: Step, kiln: Kiln, controller: Controller) -> Bool {
  kiln.room <= step.target <= kiln.max_temp
    and step.rate <= (if step.target >= step.from { kiln.max_rate } else { kiln.max_cooling })
    and step.hold <= controller.max_hold
}

pub fn broken_limit(step: Step, kiln: Kiln, controller: Controller) -> Limit? {
  claim (result is none) == is_within_limits(step, kiln, controller)

  if step.target > kiln.max_temp { return :max_temp }
  if step.target < kiln.room { return :room }
  if step.rate > kiln.rate_limit(step.from, step.target) {
    return if step.target < step.from { :max_cooling } else { :max_rate }
  }

  if step.hold > controller.max_hold { return :max_hold }
  none
}
