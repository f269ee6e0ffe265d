// What timing's claims are stated in. A function whose name ends in _spec says what its namesake in
// timing.stet has to return. Keep the two apart, or one slip would change both.
part of timing

spec fn attoseconds(time: Duration) -> Int { time.micros() * 1_000_000_000_000 }

// How long a step takes if the kiln keeps up with it.
spec fn keyed_time_spec(step: Step) -> Int {
  (step.target - step.from).abs() * attoseconds(1h).ceil_div(step.rate)
    + step.hold * attoseconds(1m)
}

// The same, but with each degree's time rounded as it is for an end.
spec fn shortest_time_spec(step: Step) -> Int {
  (step.target - step.from).abs() * (attoseconds(1h) / step.rate) + step.hold * attoseconds(1m)
}

// How long a step takes if the kiln passes each degree as slowly as the records point to.
spec fn longest_time_spec(step: Step, history: History) -> Int {
  longest_ramp_time(step, history, min(step.from, step.target), max(step.from, step.target))
    + step.hold * attoseconds(1m)
}

spec fn longest_ramp_time(step: Step, history: History, low: Int, high: Int) -> Int {
  range_list(low, high).sum(degree => attoseconds(1h) / slowest_rate(step, history, degree))
}

spec fn slowest_rate(step: Step, history: History, degree: Int) -> Int {
  min(history.nearest(degree, step.target > step.from) else step.rate, step.rate)
}

// How far into its step a part begins, if the ramp gets to each temperature after `time_to` it.
spec fn part_begins(step: Step, part: Part, time_to: fn(Temperature) -> Int) -> Int {
  step_ends = time_to(step.target) + step.hold * attoseconds(1m)
  match part {
    :whole => 0
    :at(first) | :between(first, _) | :to_end(first) => time_to(first)
    :hold => time_to(step.target)
    :last(minutes) => max(step_ends - minutes * attoseconds(1m), 0)
    :end => step_ends
  }
}

spec fn part_ends(step: Step, part: Part, time_to: fn(Temperature) -> Int) -> Int {
  match part {
    :at(last) | :between(_, last) => time_to(last)
    :whole | :to_end(_) | :hold | :last(_) | :end =>
      time_to(step.target) + step.hold * attoseconds(1m)
  }
}

spec fn keyed_part_times_spec(step: Step, part: Part) -> (Int, Int) {
  (
    part_begins(step, part, reached => keyed_time_spec(step.ramp_to(reached))),
    part_ends(step, part, reached => keyed_time_spec(step.ramp_to(reached))),
  )
}

spec fn longest_part_end_spec(step: Step, part: Part, history: History) -> Int {
  part_ends(step, part, reached => longest_time_spec(step.ramp_to(reached), history))
}

// The stage is from the soonest that its part of steps[at] can begin to the latest that it can end,
// rounded outward by less than a microsecond.
spec fn Stage.is_for(self, steps: [Step], at: Int, history: History) -> Bool {
  require 0 <= at < steps.size

  (keyed_start, keyed_end) = keyed_part_times_spec(steps[at], @part)
  begins = steps[..at].sum(step => keyed_time_spec(step)) + keyed_start
  ends = steps[..at].sum(step => longest_time_spec(step, history))
    + longest_part_end_spec(steps[at], @part, history)
  @line == steps[at].line
    and 0 <= begins - attoseconds(@earliest_start) < attoseconds(1us)
    and 0 <= attoseconds(@latest_end) - ends < attoseconds(1us)
    and @is_moment == (keyed_start == keyed_end)
}

// The written steps, in order, each with the rate that its segment is keyed in at.
spec fn fired_steps_spec(segments: [Segment]) -> [Step] {
  segments.flat_map(segment => segment.written.map(step => Step {
    ..step,
    rate: segment.keyed.rate,
  }))
}

spec fn are_stages_of(stages: [Stage], steps: [Step], end: Int, history: History) -> Bool {
  require 0 <= end <= steps.size

  every at in 0..end {
    every part in steps[at].attended {
      any stage in stages { stage.part == part and stage.is_for(steps, at, history) }
    }
  }
}
