// When neighboring steps may be merged, and the one step that then stands for them.
import ./limits { Limits }
import ./parts { Part }
import ./rounding
import ./schedule { Step, follow_each_other }
import ./tolerance { Percent, WrittenRates, is_amid_ramps, rates_within_tolerance }
import ./units { Minutes, Rate, Temperature, ramp_time }

// Why a step can't be merged with the steps before it.
pub type Obstacle = protected | hold | turn | unlike_rates | no_multiple | long_hold

// A summary of neighboring steps that can be merged: one ramp, and then perhaps a hold.
pub type Run {
  from: Temperature,
  target: Temperature,
  hold: Minutes,
  rates: WrittenRates,  // With no ramp, this has just the first step's rate.
  is_protected: Bool,
}

spec fn Run.summarizes(self, steps: [Step]) -> Bool {
  steps.size > 0
    and @from == steps[0].from
    and @target == steps[steps.size - 1].target
    and @hold == steps.sum(step => Int(step.hold))
    and (steps.size > 1 or self == Run.of(steps[0]))
    and every step in steps {
      (steps.size == 1 or not step.is_protected)
        and (step.hold == 0 or @hold > 0 and step.target == @target)
        and lies_along(step, @from, @target)
        and (step.target == step.from or @rates.slowest <= step.rate <= @rates.fastest)
    }
}

pub fn Run.of(step: Step) -> Run {
  Run {
    from: step.from,
    target: step.target,
    hold: step.hold,
    rates: WrittenRates.of(step.rate),
    is_protected: step.is_protected,
  }
}

fn Run.has_ramp(self) -> Bool { @target != @from }

// Returns the run with the step that follows it added.
pub inline fn Run.joined(self, step: Step, limits: Limits) -> Run fails Obstacle {
  if @is_protected or step.is_protected { fail Obstacle.protected }

  hold = @hold + step.hold
  if not step.has_ramp() {
    if hold > limits.controller.max_hold { fail Obstacle.long_hold }
    return Run { ..self, hold }
  }

  if @hold > 0 { fail Obstacle.hold }
  if not @has_ramp() { return Run.of(step) }  // The steps so far do nothing.
  if (step.target > step.from) != (@target > @from) { fail Obstacle.turn }

  rates = @rates.including(step.rate)
  (lowest, highest) = rates_to_merge_at(rates, limits.tolerance)
  if lowest > highest { fail Obstacle.unlike_rates }
  if not rounding.has_multiple(step, rates, limits) { fail Obstacle.no_multiple }
  Run { ..Run.of(step), from: @from, rates }
}

// The lowest and highest rates that a merged ramp may have before it's rounded. They aren't outside
// the written rates, so a merge can't break a limit that those kept.
fn rates_to_merge_at(written: WrittenRates, tolerance: Percent) -> (Int, Int) {
  (lowest, highest) = rates_within_tolerance(written, tolerance)
  (max(lowest, written.slowest), min(highest, written.fastest))
}

// How much a merge would bend the schedule: the time between firing the whole ramp at its slowest
// written rate and at its fastest.
pub fn Run.distortion(self) -> Duration {
  degrees = (@target - @from).abs()
  ramp_time(degrees, @rates.slowest) - ramp_time(degrees, @rates.fastest)
}

// What a merge owes to the written steps.
pub spec fn stands_for(merged: Step, steps: [Step], tolerance: Int) -> Bool {
  steps.size > 0
    and merged.from == steps[0].from
    and merged.target == steps[steps.size - 1].target
    and merged.hold == steps.sum(step => Int(step.hold))
    and (steps.size > 1 or merged == steps[0])
    and every step in steps {
      (steps.size == 1 or not step.is_protected)
        and (step.hold == 0 or step.target == merged.target)
        and lies_along(step, merged.from, merged.target)
        and (step.target == step.from
          or (merged.rate - step.rate).abs() * 100 <= step.rate * tolerance)
    }
}

// The step is a part of the way from one temperature to the other, or a point on it.
pub spec fn lies_along(step: Step, from: Int, target: Int) -> Bool {
  from <= step.from <= step.target <= target or from >= step.from >= step.target >= target
}

// One of the steps goes the same way, at this rate or faster.
pub spec fn has_rate_of_at_least(steps: [Step], rate: Int, is_cooling: Bool) -> Bool {
  any step in steps {
    step.rate >= rate and (step.target < step.from) == is_cooling
  }
}

// Returns the one step that stands for these, with its rate not yet rounded.
pub fn merge(steps: [Step], limits: Limits) -> Step fails Obstacle {
  require steps.size > 0
  proved require follow_each_other(steps)
  claim if succeeds { stands_for(result, steps, limits.tolerance) }
  claim if succeeds {
    has_rate_of_at_least(steps, result.rate, result.target < result.from)
  }

  claim if succeeds and every step in steps { step.hold <= limits.controller.max_hold } {
    result.hold <= limits.controller.max_hold
  }

  claim if succeeds { is_amid_ramps(result, steps) }

  var run = Run.of(steps[0])
  for at in 1..steps.size {
    invariant run.summarizes(steps[..at])

    // Some rate is always allowed, so there's a range to clamp the average to.
    invariant rates_to_merge_at(run.rates, limits.tolerance).0
      <= rates_to_merge_at(run.rates, limits.tolerance).1
    invariant has_rate_of_at_least(steps, run.rates.fastest, run.target < run.from)

    // The slowest and the fastest are rates that were written for ramps, if there are any.
    invariant if run.from == run.target {
      run.rates.slowest == run.rates.fastest
    } else {
      (any step in steps[..at] { step.target != step.from and step.rate == run.rates.slowest })
        and any step in steps[..at] { step.target != step.from and step.rate == run.rates.fastest }
    }

    run = run.joined(steps[at], limits)
  }

  // The ramp takes as long as was written, or as nearly so as the tolerance allows.
  (lowest, highest) = rates_to_merge_at(run.rates, limits.tolerance)
  rate = if lowest == highest { lowest } else { average_rate(steps).clamp(lowest, highest) }

  // Parts are those of a written step, so a merged one has none of its own.
  attended: List<Part> = if steps.size == 1 { steps[0].attended } else { [] }
  Step { ..steps[0], rate, target: run.target, hold: run.hold, attended }
}

// The nearest whole rate that covers the steps' ramps in the same time.
fn average_rate(steps: [Step]) -> Int {
  var degrees = 0, time = 0s
  for step in steps {
    degrees += step.degrees()
    time += ramp_time(step.degrees(), step.rate)
  }

  (1h * degrees + time / 2) / time
}
