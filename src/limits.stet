// What a program has to keep to, and whether a written step does.
import ./kiln { Controller, Kiln }
import ./schedule { Step }
import ./tolerance { Percent }

// All that the fitting goes by. The records and the free hours are left out, so that they can't
// change the numbers to key in.
pub data Limits { kiln: Kiln, controller: Controller, tolerance: Percent }

// One that a step can be written beyond.
pub type Limit = max_temp | room | max_rate | max_cooling | max_hold

pub spec fn is_within_limits(step: Step, limits: Limits) -> Bool {
  kiln = limits.kiln
  kiln.room <= step.target <= kiln.max_temp
    and step.rate <= (if step.target >= step.from { kiln.max_rate } else { kiln.max_cooling })
    and step.hold <= limits.controller.max_hold
}

pub fn Limits.broken_by(self, step: Step) -> Limit? {
  claim (result is none) == is_within_limits(step, self)

  if step.target > @kiln.max_temp { return :max_temp }
  if step.target < @kiln.room { return :room }
  if step.rate > @kiln.rate_limit(step.from, step.target) {
    return if step.target < step.from { :max_cooling } else { :max_rate }
  }

  if step.hold > @controller.max_hold { return :max_hold }
  none
}
