// `Timeline.of` only claims that a stage is right for a kiln that's always at its fastest or always
// at its slowest. Rule 5 in NOTES.md is about every pace in between, and `any_pace_is_covered`
// proves that much. Nothing calls it, since its claims are the result, so don't remove it as
// unused.
part of timing

// The rate at which the kiln really passes each degree of a step is `pace(step, degree)`.
spec fn is_allowed_for(step: Step, history: History, pace: fn(Step, Int) -> Rate) -> Bool {
  every degree in degrees_of(step) {
    slowest_rate(step, history, degree) <= pace(step, degree) <= step.rate
  }
}

spec fn degrees_of(step: Step) -> [Int] {
  range_list(min(step.from, step.target), max(step.from, step.target))
}

// How long its ramp then takes to reach a temperature, with each degree's time rounded up to the
// attosecond, or down.
spec fn ramp_paced_up(step: Step, reached: Temperature, pace: fn(Step, Int) -> Rate) -> Int {
  degrees_of(step.ramp_to(reached)).sum(degree => attoseconds(1h).ceil_div(pace(step, degree)))
}

spec fn ramp_paced_down(step: Step, reached: Temperature, pace: fn(Step, Int) -> Rate) -> Int {
  degrees_of(step.ramp_to(reached)).sum(degree => attoseconds(1h) / pace(step, degree))
}

// The same for all of the step.
spec fn paced_up(step: Step, pace: fn(Step, Int) -> Rate) -> Int {
  ramp_paced_up(step, step.target, pace) + step.hold * attoseconds(1m)
}

spec fn paced_down(step: Step, pace: fn(Step, Int) -> Rate) -> Int {
  ramp_paced_down(step, step.target, pace) + step.hold * attoseconds(1m)
}

// However the kiln's pace wanders between the keyed rate and the slowest that the records point to,
// an attended part neither begins before its stage does, nor ends after it.
pub proof fn any_pace_is_covered(
  stage: Stage,
  steps: [Step],
  at: Int,
  history: History,
  pace: fn(Step, Int) -> Rate,
) {
  require 0 <= at < steps.size and stage.is_for(steps, at, history)
  require steps[at].attended.has(stage.part)
  require every step in steps { is_allowed_for(step, history, pace) }
  claim attoseconds(stage.earliest_start)
    <= steps[..at].sum(step => paced_up(step, pace))
      + part_begins(steps[at], stage.part, reached => ramp_paced_up(steps[at], reached, pace))
  claim attoseconds(stage.latest_end)
    >= steps[..at].sum(step => paced_down(step, pace))
      + part_ends(steps[at], stage.part, reached => ramp_paced_down(steps[at], reached, pace))

  prove every step in steps {
    keyed_time_spec(step) <= paced_up(step, pace)
      and paced_down(step, pace) <= longest_time_spec(step, history)
  } by {
    ramp_is_covered(step, step.target, history, pace)
  }

  part_is_covered(steps[at], stage.part, history, pace)
}

proof fn part_is_covered(step: Step, part: Part, history: History, pace: fn(Step, Int) -> Rate) {
  require step.attended.has(part) and is_allowed_for(step, history, pace)
  claim keyed_part_times_spec(step, part).0
    <= part_begins(step, part, reached => ramp_paced_up(step, reached, pace))
  claim longest_part_end_spec(step, part, history)
    >= part_ends(step, part, reached => ramp_paced_down(step, reached, pace))

  ramp_is_covered(step, step.target, history, pace)
  if part is :at(first) | :to_end(first) | :between(first, _) {
    ramp_is_covered(step, first, history, pace)
  }

  if part is :between(_, last) { ramp_is_covered(step, last, history, pace) }
}

proof fn ramp_is_covered(
  step: Step,
  reached: Temperature,
  history: History,
  pace: fn(Step, Int) -> Rate,
) {
  require step.passes(reached) and is_allowed_for(step, history, pace)
  claim keyed_time_spec(step.ramp_to(reached)) <= ramp_paced_up(step, reached, pace)
  claim ramp_paced_down(step, reached, pace) <= longest_time_spec(step.ramp_to(reached), history)

  spec whole = attoseconds(1h)
  spec ramp = step.ramp_to(reached)
  prove every degree in degrees_of(ramp) {
    slowest_rate(ramp, history, degree) <= pace(step, degree) <= step.rate
  } by {
    prove degrees_of(step)[degree - min(step.from, step.target)] == degree
  }

  sum_bounds(
    degrees_of(ramp),
    degree => attoseconds(1h).ceil_div(pace(step, degree)),
    whole.ceil_div(step.rate),
    whole,
  )
  sum_le(
    degrees_of(ramp),
    degree => attoseconds(1h) / pace(step, degree),
    degree => attoseconds(1h) / slowest_rate(ramp, history, degree),
  )
}
