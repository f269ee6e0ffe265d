// The steps to key into the controller.
import ./kiln { Controller, Kiln }
import ./limits { Limit, is_within_limits }
import ./schedule { Schedule, Step }

pub type Program { pub readonly steps: List<Step> }

pub type Refusal = beyond_limit(Step, Limit) | too_many_steps(Int)

pub fn Program.fit(schedule: Schedule, kiln: Kiln, controller: Controller) -> Program {
  claim if succeeds { result.steps.size <= controller.steps }
  claim if succeeds {
    every step in result.steps { is_within_limits(step, kiln, controller) }
  }

  for step in schedule.steps {
    if limits.broken_limit(step, kiln, controller) is some(limit) {
      fail Refusal.beyond_limit(step, limit)
    }
  }

  if schedule.steps.size > controller.steps { fail Refusal.too_many_steps(schedule.steps.size) }
  Program { steps: schedule.steps }
}
