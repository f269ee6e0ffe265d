// When each part of a firing happens, counted from its start. The controller never runs ahead of
// its program, but the kiln may fall behind it. So each step has three times:
// - keyed: at the keyed rate. A stage's earliest start goes by this.
// - shortest: the same, but rounded as for an end. The firing's shortest length goes by this.
// - longest: as slowly as the records point to. A stage's latest end goes by this, and so does the
//   firing's longest length.
import ./history { History }
import ./parts { Part }
import ./program { Program, Segment }
import ./schedule { Step }
import ./units { Rate, Temperature, max_number }

// An attended part of a step, which may be all of it.
pub data Stage {
  line: Int,
  part: Part = :whole,
  earliest_start: Duration,
  latest_end: Duration,
  is_moment: Bool = false,  // It takes no time in the program, though a slow kiln may put it off.
}

pub type Timeline {
  pub readonly stages: List<Stage>,
  pub readonly shortest: Duration,
  pub readonly longest: Duration,
}
  claim 0s <= @shortest <= @longest

  // Only rounding could put a stage's start after the end at all.
  claim every stage in @stages {
    0s <= stage.earliest_start <= @shortest + 1h and stage.latest_end <= @longest
  }

// Times are added up in attoseconds, and only the totals are rounded to a Duration's microseconds:
// starts down, and ends up. A degree's time is rounded the opposite way, so that ramps which add up
// to exactly an hour come to exactly that.
const microsecond: i128 = 1_000_000_000_000
const minute = 60_000_000 * microsecond
const hour = 60 * minute

spec fn attoseconds(time: Duration) -> Int { time.micros() * 1_000_000_000_000 }

// How long a step takes if the kiln keeps up with it.
spec fn keyed_time_spec(step: Step) -> Int {
  (step.target - step.from).abs() * attoseconds(1h).ceil_div(step.rate)
    + step.hold * attoseconds(1m)
}

// The same, but with each degree's time rounded as it is for an end.
spec fn shortest_time_spec(step: Step) -> Int {
  (step.target - step.from).abs() * (attoseconds(1h) / step.rate) + step.hold * attoseconds(1m)
}

// How long a step takes if the kiln passes each degree as slowly as the records point to.
spec fn longest_time_spec(step: Step, history: History) -> Int {
  longest_ramp_time(step, history, min(step.from, step.target), max(step.from, step.target))
    + step.hold * attoseconds(1m)
}

spec fn longest_ramp_time(step: Step, history: History, low: Int, high: Int) -> Int {
  range_list(low, high).sum(degree => attoseconds(1h) / slowest_rate(step, history, degree))
}

spec fn slowest_rate(step: Step, history: History, degree: Int) -> Int {
  min(history.nearest(degree, step.target > step.from) else step.rate, step.rate)
}

// How far into its step a part begins, if the ramp gets to each temperature after `time_to` it.
spec fn part_begins(step: Step, part: Part, time_to: fn(Temperature) -> Int) -> Int {
  step_ends = time_to(step.target) + step.hold * attoseconds(1m)
  match part {
    :whole => 0
    :at(first) | :between(first, _) | :to_end(first) => time_to(first)
    :hold => time_to(step.target)
    :last(minutes) => max(step_ends - minutes * attoseconds(1m), 0)
    :end => step_ends
  }
}

spec fn part_ends(step: Step, part: Part, time_to: fn(Temperature) -> Int) -> Int {
  match part {
    :at(last) | :between(_, last) => time_to(last)
    :whole | :to_end(_) | :hold | :last(_) | :end =>
      time_to(step.target) + step.hold * attoseconds(1m)
  }
}

spec fn keyed_part_times_spec(step: Step, part: Part) -> (Int, Int) {
  (
    part_begins(step, part, reached => keyed_time_spec(step.ramp_to(reached))),
    part_ends(step, part, reached => keyed_time_spec(step.ramp_to(reached))),
  )
}

spec fn longest_part_end_spec(step: Step, part: Part, history: History) -> Int {
  part_ends(step, part, reached => longest_time_spec(step.ramp_to(reached), history))
}

// The stage is from the soonest that its part of steps[at] can begin to the latest that it can end,
// rounded outward by less than a microsecond.
spec fn Stage.is_for(self, steps: [Step], at: Int, history: History) -> Bool {
  require 0 <= at < steps.size

  (keyed_start, keyed_end) = keyed_part_times_spec(steps[at], @part)
  begins = steps[..at].sum(step => keyed_time_spec(step)) + keyed_start
  ends = steps[..at].sum(step => longest_time_spec(step, history))
    + longest_part_end_spec(steps[at], @part, history)
  @line == steps[at].line
    and 0 <= begins - attoseconds(@earliest_start) < attoseconds(1us)
    and 0 <= attoseconds(@latest_end) - ends < attoseconds(1us)
    and @is_moment == (keyed_start == keyed_end)
}

// The written steps, in order, each with the rate that its segment is keyed in at.
spec fn fired_steps_spec(segments: [Segment]) -> [Step] {
  segments.flat_map(segment => segment.written.map(step => Step {
    ..step,
    rate: segment.keyed.rate,
  }))
}

spec fn are_stages_of(stages: [Stage], steps: [Step], end: Int, history: History) -> Bool {
  require 0 <= end <= steps.size

  every at in 0..end {
    every part in steps[at].attended {
      any stage in stages { stage.part == part and stage.is_for(steps, at, history) }
    }
  }
}

pub fn Timeline.of(program: Program, history: History) -> Timeline {
  spec fired = fired_steps_spec(program.segments)

  // There's a stage for each attended part, in the order that she wrote them, and no other.
  claim result.stages.map(stage => (stage.line, stage.part))
    == fired.flat_map(step => step.attended.map(part => (step.line, part)))

  // Each covers its part, however the kiln's pace falls between keyed and recorded.
  claim are_stages_of(result.stages, fired, fired.size, history)

  // The firing ends no sooner than as keyed, and no later than as recorded. Both are rounded
  // up, so they're the same if no record slows it.
  spec shortest_spec = fired.sum(step => shortest_time_spec(step))
  spec longest_spec = fired.sum(step => longest_time_spec(step, history))
  claim 0 <= attoseconds(result.shortest) - shortest_spec < attoseconds(1us)
  claim 0 <= attoseconds(result.longest) - longest_spec < attoseconds(1us)

  steps = fired_steps(program)
  var stages = List<Stage>(), keyed: i128 = 0, shortest: i128 = 0, longest: i128 = 0
  for at, step in steps {
    invariant keyed == steps[..at].sum(each => keyed_time_spec(each)) and keyed >= 0
    invariant longest == steps[..at].sum(each => longest_time_spec(each, history)) and longest >= 0
    invariant shortest == steps[..at].sum(each => shortest_time_spec(each))
    invariant 0 <= shortest <= longest
    invariant are_stages_of(stages, steps, at, history)

    // Rounding sets these two apart by at most an attosecond for each degree, and no step has more
    // than `max_number` degrees.
    invariant keyed <= shortest + max_number * at

    step_longest = longest_time(step, history)
    stages.append(step.attended.map(part => {
      (begins, ends) = keyed_part_times(step, part)
      Stage {
        line: step.line,
        part,
        earliest_start: rounded_down(keyed + begins),
        latest_end: rounded_up(longest + longest_part_end(step, part, history, step_longest)),
        is_moment: begins == ends,
      }
    }))

    keyed += keyed_time(step)
    shortest += shortest_time(step)
    longest += step_longest
  }

  Timeline { stages, shortest: rounded_up(shortest), longest: rounded_up(longest) }
}

// The written steps, at the rates that are keyed in. Each is timed apart, so that a merge doesn't
// make all of a long ramp attended.
fn fired_steps(program: Program) -> List<Step> {
  claim result == fired_steps_spec(program.segments)

  program.segments.flat_map(segment => {
    segment.written.map(step => Step { ..step, rate: segment.keyed.rate })
  })
}

// How far into its step a part begins and ends, if the kiln keeps up.
fn keyed_part_times(step: Step, part: Part) -> (i128, i128) {
  proved require step.attended.has(part)
  claim result.0 == keyed_part_times_spec(step, part).0
  claim result.1 == keyed_part_times_spec(step, part).1

  // A part never runs backward, or keeps her home outside its own step.
  claim 0 <= result.0 <= result.1 <= keyed_time_spec(step)

  end = keyed_time(step)
  match part {
    :whole => (0, end)
    :at(reached) => (keyed_time_to(step, reached), keyed_time_to(step, reached))
    :end => (end, end)
    :between(first, last) => (keyed_time_to(step, first), keyed_time_to(step, last))
    :to_end(first) => (keyed_time_to(step, first), end)
    :hold => (keyed_time_to(step, step.target), end)
    :last(minutes) => (max(end - minutes * minute, 0), end)
  }
}

fn keyed_time_to(step: Step, temperature: Temperature) -> i128 {
  keyed_time(step.ramp_to(temperature))
}

// How far into its step a part can end, where `step_longest` is the whole step's longest time.
fn longest_part_end(step: Step, part: Part, history: History, step_longest: i128) -> i128 {
  proved require step.attended.has(part) and step_longest == longest_time_spec(step, history)
  claim result == longest_part_end_spec(step, part, history) and 0 <= result <= step_longest

  match part {
    :at(last) | :between(_, last) => {
      proof less_takes_no_longer(step, last, history)
      longest_time(step.ramp_to(last), history)
    }
    :whole | :end | :to_end(_) | :hold | :last(_) => step_longest
  }
}

fn keyed_time(step: Step) -> i128 {
  claim result == keyed_time_spec(step) and result >= 0

  step.degrees() * ((hour + step.rate - 1) / step.rate) + step.hold * minute
}

fn shortest_time(step: Step) -> i128 {
  claim result == shortest_time_spec(step) and result >= 0

  // Only the rounding of each degree sets the two apart.
  claim keyed_time_spec(step) <= result + step.degrees()

  step.degrees() * (hour / step.rate) + step.hold * minute
}

fn longest_time(step: Step, history: History) -> i128 {
  claim result == longest_time_spec(step, history) and result >= 0

  // The kiln is never ahead of its program.
  claim shortest_time_spec(step) <= result

  stretches = history.compare(step)
  var time = step.hold * minute
  for at, stretch in stretches {
    spec reached = stretches[..at].last()?.to else step.from

    invariant time
      == step.hold * minute
        + longest_ramp_time(step, history, min(step.from, reached), max(step.from, reached))

    invariant time >= step.hold * minute + (reached - step.from).abs() * (hour / step.rate)

    rate = match stretch.pace {
      :lagging(slowest) | :guessed(slowest) => slowest
      :managed | :untried => step.rate
    }

    prove reached == stretch.from
    proof slower_takes_longer((stretch.to - stretch.from).abs(), rate, step.rate)
    proof at_one_rate(
      step,
      history,
      min(stretch.from, stretch.to),
      max(stretch.from, stretch.to),
      rate,
    )
    time += (stretch.to - stretch.from).abs() * (hour / rate)
  }

  time
}

proof fn at_one_rate(step: Step, history: History, low: Int, high: Int, rate: Int) {
  require low <= high and rate > 0
  require every degree in low..high { slowest_rate(step, history, degree) == rate }
  decreases high - low
  claim longest_ramp_time(step, history, low, high) == (high - low) * (attoseconds(1h) / rate)

  if low < high { at_one_rate(step, history, low, high - 1, rate) }
}

proof fn less_takes_no_longer(step: Step, reached: Temperature, history: History) {
  require step.passes(reached)
  claim longest_time_spec(step.ramp_to(reached), history) <= longest_time_spec(step, history)

  spec ramp = step.ramp_to(reached)
  spec low = min(step.from, step.target)
  spec high = max(step.from, step.target)
  sum_same(
    degrees_of(ramp),
    degree => attoseconds(1h) / slowest_rate(ramp, history, degree),
    degree => attoseconds(1h) / slowest_rate(step, history, degree),
  )

  // What's left of the ramp is above `reached` if it heats, and below if it cools.
  prove range_list(low, high) == range_list(low, reached) + range_list(reached, high)
  prove longest_ramp_time(step, history, low, reached) >= 0
  prove longest_ramp_time(step, history, reached, high) >= 0
}

proof fn slower_takes_longer(degrees: Int, slower: Int, faster: Int) {
  require degrees >= 0 and 0 < slower <= faster
  claim degrees * (attoseconds(1h) / slower) >= degrees * (attoseconds(1h) / faster)
}

// The rate at which the kiln really passes each degree of a step is `pace(step, degree)`.
spec fn is_allowed_for(step: Step, history: History, pace: fn(Step, Int) -> Rate) -> Bool {
  every degree in degrees_of(step) {
    slowest_rate(step, history, degree) <= pace(step, degree) <= step.rate
  }
}

spec fn degrees_of(step: Step) -> [Int] {
  range_list(min(step.from, step.target), max(step.from, step.target))
}

// How long its ramp then takes to reach a temperature, with each degree's time rounded up to the
// attosecond, or down.
spec fn ramp_paced_up(step: Step, reached: Temperature, pace: fn(Step, Int) -> Rate) -> Int {
  degrees_of(step.ramp_to(reached)).sum(degree => attoseconds(1h).ceil_div(pace(step, degree)))
}

spec fn ramp_paced_down(step: Step, reached: Temperature, pace: fn(Step, Int) -> Rate) -> Int {
  degrees_of(step.ramp_to(reached)).sum(degree => attoseconds(1h) / pace(step, degree))
}

// The same for all of the step.
spec fn paced_up(step: Step, pace: fn(Step, Int) -> Rate) -> Int {
  ramp_paced_up(step, step.target, pace) + step.hold * attoseconds(1m)
}

spec fn paced_down(step: Step, pace: fn(Step, Int) -> Rate) -> Int {
  ramp_paced_down(step, step.target, pace) + step.hold * attoseconds(1m)
}

// However the kiln's pace wanders between the keyed rate and the slowest that the records point to,
// an attended part neither begins before its stage does, nor ends after it.
pub proof fn any_pace_is_covered(
  stage: Stage,
  steps: [Step],
  at: Int,
  history: History,
  pace: fn(Step, Int) -> Rate,
) {
  require 0 <= at < steps.size and stage.is_for(steps, at, history)
  require steps[at].attended.has(stage.part)
  require every step in steps { is_allowed_for(step, history, pace) }
  claim attoseconds(stage.earliest_start)
    <= steps[..at].sum(step => paced_up(step, pace))
      + part_begins(steps[at], stage.part, reached => ramp_paced_up(steps[at], reached, pace))
  claim attoseconds(stage.latest_end)
    >= steps[..at].sum(step => paced_down(step, pace))
      + part_ends(steps[at], stage.part, reached => ramp_paced_down(steps[at], reached, pace))

  prove every step in steps {
    keyed_time_spec(step) <= paced_up(step, pace)
      and paced_down(step, pace) <= longest_time_spec(step, history)
  } by {
    ramp_is_covered(step, step.target, history, pace)
  }

  part_is_covered(steps[at], stage.part, history, pace)
}

proof fn part_is_covered(step: Step, part: Part, history: History, pace: fn(Step, Int) -> Rate) {
  require step.attended.has(part) and is_allowed_for(step, history, pace)
  claim keyed_part_times_spec(step, part).0
    <= part_begins(step, part, reached => ramp_paced_up(step, reached, pace))
  claim longest_part_end_spec(step, part, history)
    >= part_ends(step, part, reached => ramp_paced_down(step, reached, pace))

  ramp_is_covered(step, step.target, history, pace)
  if part is :at(first) | :to_end(first) | :between(first, _) {
    ramp_is_covered(step, first, history, pace)
  }

  if part is :between(_, last) { ramp_is_covered(step, last, history, pace) }
}

proof fn ramp_is_covered(
  step: Step,
  reached: Temperature,
  history: History,
  pace: fn(Step, Int) -> Rate,
) {
  require step.passes(reached) and is_allowed_for(step, history, pace)
  claim keyed_time_spec(step.ramp_to(reached)) <= ramp_paced_up(step, reached, pace)
  claim ramp_paced_down(step, reached, pace) <= longest_time_spec(step.ramp_to(reached), history)

  spec whole = attoseconds(1h)
  spec ramp = step.ramp_to(reached)
  prove every degree in degrees_of(ramp) {
    slowest_rate(ramp, history, degree) <= pace(step, degree) <= step.rate
  } by {
    prove degrees_of(step)[degree - min(step.from, step.target)] == degree
  }

  sum_bounds(
    degrees_of(ramp),
    degree => attoseconds(1h).ceil_div(pace(step, degree)),
    whole.ceil_div(step.rate),
    whole,
  )
  sum_le(
    degrees_of(ramp),
    degree => attoseconds(1h) / pace(step, degree),
    degree => attoseconds(1h) / slowest_rate(ramp, history, degree),
  )
}

fn rounded_down(time: i128) -> Duration {
  Duration.checked_from_micros(Int(time / microsecond))
    else panic("a controller's 9,999 steps last under 23,000 years")
}

fn rounded_up(time: i128) -> Duration { rounded_down(time + microsecond - 1) }
