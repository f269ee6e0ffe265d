// The steps to key into the controller.
import ./grouping { Split }
import ./limits { Limit, Limits, is_within_limits }
import ./merging { stands_for }
import ./rounding { RateProblem, can_be_keyed, rounds_to }
import ./schedule { Schedule, Step, follow_each_other }
import ./tolerance { Percent, ramps_are_within }
import ./units { Rate }

// One of the controller's steps, and the written steps that it stands for.
pub data Segment { keyed: Step, unrounded_rate: Rate, written: List<Step> }

// The step that would be keyed in if the controller took any rate.
spec fn Segment.unrounded(self) -> Step { Step { ..@keyed, rate: @unrounded_rate } }

pub type Program { pub readonly segments: List<Segment> }

pub type Refusal =
  | beyond_limit(Step, Limit)
  | no_rate(Step, RateProblem)
  | too_many_steps(Shortfall)

// Why merging wasn't enough, and a tolerance at which it would be.
pub data Shortfall { splits: List<Split>, tolerance_needed: Percent? }

pub fn Program.fit(schedule: Schedule, limits: Limits) -> Program {
  proved require schedule.steps[0].from == limits.kiln.room

  // The program fits the controller and keeps to the kiln's limits.
  claim if succeeds { result.segments.size <= limits.controller.steps }
  claim if succeeds {
    every segment in result.segments { is_within_limits(segment.keyed, limits) }
  }

  // Steps are merged only if there are too many, and then no more of them than have to be.
  claim if succeeds {
    result.segments.size == min(schedule.steps.size, limits.controller.steps)
  }

  // A schedule is refused for a limit exactly when it breaks one, and the step that's named does.
  claim (fails Refusal.beyond_limit(_, _))
    == any step in schedule.steps { not is_within_limits(step, limits) }
  claim if fails Refusal.beyond_limit(step, _) {
    schedule.steps.has(step) and not is_within_limits(step, limits)
  }

  // Otherwise, it's refused for `rate_step` exactly when there's a step that no rate will do for.
  claim if every step in schedule.steps { is_within_limits(step, limits) } {
    (fails Refusal.no_rate(_, _)) == any step in schedule.steps { not can_be_keyed(step, limits) }
  }

  claim if fails Refusal.no_rate(step, _) {
    schedule.steps.has(step) and not can_be_keyed(step, limits)
  }

  // Every written step is there once, in order, and is changed no more than a merge may.
  claim if succeeds {
    result.segments.flat_map(segment => segment.written) == schedule.steps
  }

  claim if succeeds {
    every segment in result.segments {
      stands_for(segment.unrounded(), segment.written, limits.tolerance)
    }
  }

  // The controller takes every rate. None is moved by a whole `rate_step`, so one that it already
  // takes is left alone, and with a step of 1 they all are.
  claim if succeeds {
    every segment in result.segments {
      segment.keyed.rate % limits.controller.rate_step == 0
        and (segment.keyed.rate - segment.unrounded_rate).abs() < limits.controller.rate_step
    }
  }

  // Each is the nearest that the kiln's limit and the tolerance allow.
  claim if succeeds {
    every segment in result.segments {
      rounds_to(segment.unrounded(), segment.keyed.rate, segment.written, limits)
    }
  }

  // If a merge changes any ramp's rate, the one that's keyed in is within the tolerance of them
  // all.
  claim if succeeds {
    every segment in result.segments {
      ramps_are_within(segment.written, segment.unrounded_rate, 0)
        or ramps_are_within(segment.written, segment.keyed.rate, limits.tolerance)
    }
  }

  // No ramp is keyed in faster than it was written by more than the tolerance, however it got its
  // rate.
  claim if succeeds {
    every segment in result.segments {
      every step in segment.written {
        step.target == step.from or segment.keyed.rate * 100 <= step.rate * (100 + limits.tolerance)
      }
    }
  }

  // Each segment's `from` is where the controller really is when it gets there.
  claim if succeeds {
    result.segments[0].keyed.from == limits.kiln.room and are_connected(result.segments)
  }

  // A protected step is keyed in as it was written.
  claim if succeeds {
    every step in schedule.steps {
      if step.is_protected {
        any segment in result.segments { segment.keyed == step }
      }
    }
  }

  // The peak is reached, and never passed.
  claim if succeeds {
    every step in schedule.steps {
      any segment in result.segments { segment.keyed.target >= step.target }
    }
  }

  claim if succeeds {
    every segment in result.segments {
      any step in schedule.steps { step.target == segment.keyed.target }
    }
  }

  steps = schedule.steps
  for step in steps {
    if limits.broken_by(step) is some(limit) { fail Refusal.beyond_limit(step, limit) }
  }

  for step in steps {
    if rounding.rate_problem(step, limits) is some(problem) { fail Refusal.no_rate(step, problem) }
  }

  // Every slot is used, so that nothing is merged that doesn't have to be.
  ends = grouping.best_ends(steps, min(steps.size, limits.controller.steps), limits)
    else fail Refusal.too_many_steps(Shortfall {
      splits: grouping.fewest_splits(steps, limits),
      tolerance_needed: grouping.tolerance_needed(steps, limits),
    })

  var segments = List<Segment>(), start = 0
  for index, end in ends {
    invariant segments.size == index and start == if index == 0 { 0 } else { ends[index - 1] }
    invariant segments.flat_map(segment => segment.written) == steps[..start]

    invariant if index > 0 {
      segments[0].keyed.from == limits.kiln.room
        and segments[index - 1].keyed.target == steps[start - 1].target
    }

    invariant every step in steps[..start] {
      if step.is_protected {
        any segment in segments { segment.keyed == step }
      }
    }

    invariant every step in steps[..start] {
      any segment in segments { segment.keyed.target >= step.target }
    }

    segments.push(Segment.of(steps[start..end], limits))
    start = end
  }

  Program { segments }
}

// Merges the steps, and then rounds the rate.
fn Segment.of(written: [Step], limits: Limits) -> Segment {
  proved require follow_each_other(written)
  proved require every step in written { is_within_limits(step, limits) }
  proved require every step in written { can_be_keyed(step, limits) }
  claim result.written == written and stands_for(result.unrounded(), written, limits.tolerance)
  claim is_within_limits(result.keyed, limits)
  claim rounds_to(result.unrounded(), result.keyed.rate, written, limits)
  claim (result.keyed.rate - result.unrounded_rate).abs() < limits.controller.rate_step
  claim every step in written { not step.is_protected or result.keyed == step }
  claim every step in written { step.target <= max(result.keyed.from, result.keyed.target) }

  merged = merging.merge(written, limits) catch _ {
    panic("the search only groups steps that can be merged")
  }

  keyed = Step { ..merged, rate: rounding.rounded_rate(merged, written, limits) }
  Segment { keyed, unrounded_rate: merged.rate, written }
}

spec fn are_connected(segments: [Segment]) -> Bool {
  every at in 1..segments.size { segments[at].keyed.from == segments[at - 1].keyed.target }
}
