// When neighboring steps may be merged, and the one step that then stands for them.
import ./schedule { Step }
import ./units { Minutes, Rate, Temperature, ramp_time }

pub type Percent = Int where 0 <= it <= 100

pub data MergeLimits { tolerance: Percent, max_hold: Minutes }

// Why a step can't be merged with the steps before it.
pub type Obstacle = protected | hold | turn | unlike_rates | long_hold

// A summary of neighboring steps that can be merged: one ramp, and then perhaps a hold.
pub type Run {
  from: Temperature,
  target: Temperature,
  hold: Minutes,
  slowest: Rate,
  fastest: Rate,
  is_protected: Bool,
  is_holding: Bool,  // The ramp is over, so only further holds can join.
}

pub fn Run.of(step: Step) -> Run {
  Run {
    from: step.from,
    target: step.target,
    hold: step.hold,
    slowest: step.rate,
    fastest: step.rate,
    is_protected: step.is_protected,
    is_holding: step.hold > 0 or step.target == step.from,
  }
}

// Returns the run with the step that follows it added.
pub fn Run.joined(self, step: Step, limits: MergeLimits) -> Run fails Obstacle {
  if @is_protected or step.is_protected { fail Obstacle.protected }

  hold = @hold + step.hold
  if step.target == step.from {
    // A step that stays at one temperature never uses its rate.
    if hold > limits.max_hold { fail Obstacle.long_hold }
    return Run { ..self, hold, is_holding: true }
  }

  if @is_holding { fail Obstacle.hold }
  if (step.target > step.from) != (@target > @from) { fail Obstacle.turn }

  run = Run {
    ..Run.of(step),
    from: @from,
    slowest: min(@slowest, step.rate),
    fastest: max(@fastest, step.rate),
  }

  (lowest, highest) = run.allowed_rates(limits.tolerance)
  if lowest > highest { fail Obstacle.unlike_rates }
  run
}

// The lowest and highest rates that are within tolerance of every ramp in the run. Neither is
// outside the written rates, so a merge can't break a limit that they kept.
fn Run.allowed_rates(self, tolerance: Percent) -> (Int, Int) {
  lowest = (@fastest * (100 - tolerance)).ceil_div(100)
  highest = @slowest * (100 + tolerance) / 100
  (max(lowest, @slowest), min(highest, @fastest))
}

// How much a merge would bend the schedule: the time between firing the whole ramp at its slowest
// written rate and at its fastest.
pub fn Run.distortion(self) -> Duration {
  degrees = (@target - @from).abs()
  ramp_time(degrees, @slowest) - ramp_time(degrees, @fastest)
}

// Returns the one step that stands for these, which follow each other in a schedule.
pub fn merge(steps: [Step], limits: MergeLimits) -> Step fails Obstacle {
  require steps.size > 0

  var run = Run.of(steps[0])
  for at in 1..steps.size { run = run.joined(steps[at], limits) }

  // The ramp takes as long as was written, or as nearly so as the tolerance allows.
  (lowest, highest) = run.allowed_rates(limits.tolerance)
  rate = if lowest == highest { lowest } else { average_rate(steps).clamp(lowest, highest) }
  Step {
    ..steps[0],
    rate,
    target: run.target,
    hold: run.hold,
    is_attended: steps.any(step => step.is_attended),
  }
}

// The nearest whole rate that covers the steps' ramps in the same time.
fn average_rate(steps: [Step]) -> Int {
  var degrees = 0, time = 0s
  for step in steps {
    degrees += step.degrees()
    time += ramp_time(step.degrees(), step.rate)
  }

  (1h * degrees + time / 2) / time
}
