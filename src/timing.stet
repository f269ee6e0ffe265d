// When each part of a firing happens, counted from its start. The controller never runs ahead of
// its program, but the kiln may fall behind it, so there's an earliest and a latest time.
import ./history { History }
import ./parts { Part }
import ./program { Program, Segment }
import ./schedule { Step }
import ./units { Rate, Temperature }

// An attended part of a step, which may be all of it.
pub data Stage {
  line: Int,
  part: Part = :whole,
  earliest_start: Duration,
  latest_end: Duration,
  is_moment: Bool = false,  // It takes no time in the program, though a slow kiln may put it off.
}

pub type Timeline {
  pub readonly stages: List<Stage>,
  pub readonly earliest_end: Duration,
  pub readonly latest_end: Duration,
}
  claim 0s <= @earliest_end <= @latest_end

  // Only rounding could put a stage's start after the end at all.
  claim every stage in @stages {
    0s <= stage.earliest_start <= @earliest_end + 1h and stage.latest_end <= @latest_end
  }

// Times are added up in attoseconds, and only the totals are rounded to a Duration's microseconds:
// starts down, and ends up. A degree's time is rounded the opposite way, so that ramps which add up
// to exactly an hour come to exactly that.
const microsecond: i128 = 1_000_000_000_000
const minute = 60_000_000 * microsecond
const hour = 60 * minute

spec fn attoseconds(time: Duration) -> Int { time.micros() * 1_000_000_000_000 }

// How long a step takes if the kiln keeps up with it.
spec fn time_as_keyed(step: Step) -> Int {
  (step.target - step.from).abs() * attoseconds(1h).ceil_div(step.rate)
    + step.hold * attoseconds(1m)
}

// The same, but with each degree's time rounded as it is for an end.
spec fn time_at_best(step: Step) -> Int {
  (step.target - step.from).abs() * (attoseconds(1h) / step.rate) + step.hold * attoseconds(1m)
}

// How long a step takes if the kiln passes each degree as slowly as the records point to.
spec fn time_as_recorded(step: Step, history: History) -> Int {
  ramp_as_recorded(step, history, min(step.from, step.target), max(step.from, step.target))
    + step.hold * attoseconds(1m)
}

spec fn ramp_as_recorded(step: Step, history: History, low: Int, high: Int) -> Int {
  range_list(low, high).sum(degree => attoseconds(1h) / slowest_rate(step, history, degree))
}

spec fn slowest_rate(step: Step, history: History, degree: Int) -> Int {
  min(history.nearest(degree, step.target > step.from) else step.rate, step.rate)
}

// How far into its step a part begins, if the ramp gets to each temperature after `time_to` it.
spec fn part_begins(step: Step, part: Part, time_to: fn(Temperature) -> Int) -> Int {
  step_ends = time_to(step.target) + step.hold * attoseconds(1m)
  match part {
    :whole => 0
    :at(first) | :between(first, _) | :to_end(first) => time_to(first)
    :hold => time_to(step.target)
    :last(minutes) => max(step_ends - minutes * attoseconds(1m), 0)
    :end => step_ends
  }
}

spec fn part_ends(step: Step, part: Part, time_to: fn(Temperature) -> Int) -> Int {
  match part {
    :at(last) | :between(_, last) => time_to(last)
    :whole | :to_end(_) | :hold | :last(_) | :end =>
      time_to(step.target) + step.hold * attoseconds(1m)
  }
}

spec fn begins_as_keyed(step: Step, part: Part) -> Int {
  part_begins(step, part, reached => time_as_keyed(step.ramp_to(reached)))
}

spec fn ends_as_keyed(step: Step, part: Part) -> Int {
  part_ends(step, part, reached => time_as_keyed(step.ramp_to(reached)))
}

spec fn ends_as_recorded(step: Step, part: Part, history: History) -> Int {
  part_ends(step, part, reached => time_as_recorded(step.ramp_to(reached), history))
}

// The stage is from the soonest that its part of steps[at] can begin to the latest that it can end,
// rounded outward by less than a microsecond.
spec fn Stage.is_for(self, steps: [Step], at: Int, history: History) -> Bool {
  require 0 <= at < steps.size

  begins = steps[..at].sum(step => time_as_keyed(step)) + begins_as_keyed(steps[at], @part)
  ends = steps[..at].sum(step => time_as_recorded(step, history))
    + ends_as_recorded(steps[at], @part, history)
  @line == steps[at].line
    and 0 <= begins - attoseconds(@earliest_start) < attoseconds(1us)
    and 0 <= attoseconds(@latest_end) - ends < attoseconds(1us)
    and @is_moment == (begins_as_keyed(steps[at], @part) == ends_as_keyed(steps[at], @part))
}

// The written steps, in order, each with the rate that its segment is keyed in at.
spec fn at_keyed_rates(segments: [Segment]) -> [Step] {
  segments.flat_map(segment => segment.written.map(step => Step {
    ..step,
    rate: segment.keyed.rate,
  }))
}

spec fn are_stages_of(stages: [Stage], steps: [Step], end: Int, history: History) -> Bool {
  require 0 <= end <= steps.size

  every at in 0..end {
    every part in steps[at].attended {
      any stage in stages { stage.part == part and stage.is_for(steps, at, history) }
    }
  }
}

pub fn Timeline.of(program: Program, history: History) -> Timeline {
  spec fired = at_keyed_rates(program.segments)

  // There's a stage for each attended part, in the order that she wrote them, and no other.
  claim result.stages.map(stage => (stage.line, stage.part))
    == fired.flat_map(step => step.attended.map(part => (step.line, part)))

  // Each covers its part, however the kiln's pace falls between keyed and recorded.
  claim are_stages_of(result.stages, fired, fired.size, history)

  // The firing ends no sooner than as keyed, and no later than as recorded. Both are rounded
  // up, so they're the same if no record slows it.
  spec soonest = fired.sum(step => time_at_best(step))
  spec slowest = fired.sum(step => time_as_recorded(step, history))
  claim 0 <= attoseconds(result.earliest_end) - soonest < attoseconds(1us)
  claim 0 <= attoseconds(result.latest_end) - slowest < attoseconds(1us)

  steps = fired_steps(program)
  var stages = List<Stage>(), earliest: i128 = 0, shortest: i128 = 0, latest: i128 = 0
  for at, step in steps {
    invariant earliest == steps[..at].sum(each => time_as_keyed(each)) and earliest >= 0
    invariant latest == steps[..at].sum(each => time_as_recorded(each, history)) and latest >= 0
    invariant shortest == steps[..at].sum(each => time_at_best(each))
    invariant 0 <= shortest <= latest and earliest <= shortest + 9999 * at
    invariant are_stages_of(stages, steps, at, history)

    longest = slowest_time(step, history)
    stages.append(step.attended.map(part => {
      (begins, ends) = programmed_span(step, part)
      Stage {
        line: step.line,
        part,
        earliest_start: rounded_down(earliest + begins),
        latest_end: rounded_up(latest + slowest_end(step, part, history, longest)),
        is_moment: begins == ends,
      }
    }))

    earliest += programmed_time(step)
    shortest += shortest_time(step)
    latest += longest
  }

  Timeline { stages, earliest_end: rounded_up(shortest), latest_end: rounded_up(latest) }
}

// The written steps, at the rates that are keyed in. Each is timed apart, so that a merge doesn't
// make all of a long ramp attended.
fn fired_steps(program: Program) -> List<Step> {
  claim result == at_keyed_rates(program.segments)

  program.segments.flat_map(segment => {
    segment.written.map(step => Step { ..step, rate: segment.keyed.rate })
  })
}

// How far into its step a part begins and ends, if the kiln keeps up.
fn programmed_span(step: Step, part: Part) -> (i128, i128) {
  proved require step.attended.has(part)
  claim result.0 == begins_as_keyed(step, part) and result.1 == ends_as_keyed(step, part)

  // A part never runs backward, or keeps her home outside its own step.
  claim 0 <= result.0 <= result.1 <= time_as_keyed(step)

  end = programmed_time(step)
  match part {
    :whole => (0, end)
    :at(reached) => (time_to_reach(step, reached), time_to_reach(step, reached))
    :end => (end, end)
    :between(first, last) => (time_to_reach(step, first), time_to_reach(step, last))
    :to_end(first) => (time_to_reach(step, first), end)
    :hold => (time_to_reach(step, step.target), end)
    :last(minutes) => (max(end - minutes * minute, 0), end)
  }
}

fn time_to_reach(step: Step, temperature: Temperature) -> i128 {
  programmed_time(step.ramp_to(temperature))
}

// How far into its step a part can end, where `longest` is the slowest time for all of the step.
fn slowest_end(step: Step, part: Part, history: History, longest: i128) -> i128 {
  proved require step.attended.has(part) and longest == time_as_recorded(step, history)
  claim result == ends_as_recorded(step, part, history) and 0 <= result <= longest

  match part {
    :at(last) | :between(_, last) => {
      proof less_takes_no_longer(step, last, history)
      slowest_time(step.ramp_to(last), history)
    }
    :whole | :end | :to_end(_) | :hold | :last(_) => longest
  }
}

fn programmed_time(step: Step) -> i128 {
  claim result == time_as_keyed(step) and result >= 0

  step.degrees() * ((hour + step.rate - 1) / step.rate) + step.hold * minute
}

fn shortest_time(step: Step) -> i128 {
  claim result == time_at_best(step) and result >= 0

  // Only the rounding of each degree sets the two apart.
  claim time_as_keyed(step) <= result + step.degrees()

  step.degrees() * (hour / step.rate) + step.hold * minute
}

fn slowest_time(step: Step, history: History) -> i128 {
  claim result == time_as_recorded(step, history) and result >= 0

  // The kiln is never ahead of its program.
  claim time_at_best(step) <= result

  stretches = history.compare(step)
  var time = step.hold * minute
  for at, stretch in stretches {
    spec reached = stretches[..at].last()?.to else step.from

    invariant time
      == step.hold * minute
        + ramp_as_recorded(step, history, min(step.from, reached), max(step.from, reached))

    invariant time >= step.hold * minute + (reached - step.from).abs() * (hour / step.rate)

    rate = match stretch.pace {
      :lagging(slowest) | :guessed(slowest) => slowest
      :managed | :untried => step.rate
    }

    prove reached == stretch.from
    proof slower_takes_longer((stretch.to - stretch.from).abs(), rate, step.rate)
    proof at_one_rate(
      step,
      history,
      min(stretch.from, stretch.to),
      max(stretch.from, stretch.to),
      rate,
    )
    time += (stretch.to - stretch.from).abs() * (hour / rate)
  }

  time
}

proof fn at_one_rate(step: Step, history: History, low: Int, high: Int, rate: Int) {
  require low <= high and rate > 0
  require every degree in low..high { slowest_rate(step, history, degree) == rate }
  decreases high - low
  claim ramp_as_recorded(step, history, low, high) == (high - low) * (attoseconds(1h) / rate)

  if low < high { at_one_rate(step, history, low, high - 1, rate) }
}

proof fn less_takes_no_longer(step: Step, reached: Temperature, history: History) {
  require step.passes(reached)
  claim time_as_recorded(step.ramp_to(reached), history) <= time_as_recorded(step, history)

  spec ramp = step.ramp_to(reached)
  spec low = min(step.from, step.target)
  spec high = max(step.from, step.target)
  sum_same(
    degrees_of(ramp),
    degree => attoseconds(1h) / slowest_rate(ramp, history, degree),
    degree => attoseconds(1h) / slowest_rate(step, history, degree),
  )

  // What's left of the ramp is above `reached` if it heats, and below if it cools.
  prove range_list(low, high) == range_list(low, reached) + range_list(reached, high)
  prove ramp_as_recorded(step, history, low, reached) >= 0
  prove ramp_as_recorded(step, history, reached, high) >= 0
}

proof fn slower_takes_longer(degrees: Int, slower: Int, faster: Int) {
  require degrees >= 0 and 0 < slower <= faster
  claim degrees * (attoseconds(1h) / slower) >= degrees * (attoseconds(1h) / faster)
}

// The rate at which the kiln really passes each degree of a step is `pace(step, degree)`.
spec fn is_allowed_for(step: Step, history: History, pace: fn(Step, Int) -> Rate) -> Bool {
  every degree in degrees_of(step) {
    slowest_rate(step, history, degree) <= pace(step, degree) <= step.rate
  }
}

spec fn degrees_of(step: Step) -> [Int] {
  range_list(min(step.from, step.target), max(step.from, step.target))
}

// How long its ramp then takes to reach a temperature, with each degree's time rounded up to the
// attosecond, or down.
spec fn ramp_paced_up(step: Step, reached: Temperature, pace: fn(Step, Int) -> Rate) -> Int {
  degrees_of(step.ramp_to(reached)).sum(degree => attoseconds(1h).ceil_div(pace(step, degree)))
}

spec fn ramp_paced_down(step: Step, reached: Temperature, pace: fn(Step, Int) -> Rate) -> Int {
  degrees_of(step.ramp_to(reached)).sum(degree => attoseconds(1h) / pace(step, degree))
}

// The same for all of the step.
spec fn paced_up(step: Step, pace: fn(Step, Int) -> Rate) -> Int {
  ramp_paced_up(step, step.target, pace) + step.hold * attoseconds(1m)
}

spec fn paced_down(step: Step, pace: fn(Step, Int) -> Rate) -> Int {
  ramp_paced_down(step, step.target, pace) + step.hold * attoseconds(1m)
}

// However the kiln's pace wanders between the keyed rate and the slowest that the records point to,
// an attended part neither begins before its stage does, nor ends after it.
pub proof fn any_pace_is_covered(
  stage: Stage,
  steps: [Step],
  at: Int,
  history: History,
  pace: fn(Step, Int) -> Rate,
) {
  require 0 <= at < steps.size and stage.is_for(steps, at, history)
  require steps[at].attended.has(stage.part)
  require every step in steps { is_allowed_for(step, history, pace) }
  claim attoseconds(stage.earliest_start)
    <= steps[..at].sum(step => paced_up(step, pace))
      + part_begins(steps[at], stage.part, reached => ramp_paced_up(steps[at], reached, pace))
  claim attoseconds(stage.latest_end)
    >= steps[..at].sum(step => paced_down(step, pace))
      + part_ends(steps[at], stage.part, reached => ramp_paced_down(steps[at], reached, pace))

  prove every step in steps {
    time_as_keyed(step) <= paced_up(step, pace)
      and paced_down(step, pace) <= time_as_recorded(step, history)
  } by {
    ramp_is_covered(step, step.target, history, pace)
  }

  part_is_covered(steps[at], stage.part, history, pace)
}

proof fn part_is_covered(step: Step, part: Part, history: History, pace: fn(Step, Int) -> Rate) {
  require step.attended.has(part) and is_allowed_for(step, history, pace)
  claim begins_as_keyed(step, part)
    <= part_begins(step, part, reached => ramp_paced_up(step, reached, pace))
  claim ends_as_recorded(step, part, history)
    >= part_ends(step, part, reached => ramp_paced_down(step, reached, pace))

  ramp_is_covered(step, step.target, history, pace)
  if part is :at(first) | :to_end(first) | :between(first, _) {
    ramp_is_covered(step, first, history, pace)
  }

  if part is :between(_, last) { ramp_is_covered(step, last, history, pace) }
}

proof fn ramp_is_covered(
  step: Step,
  reached: Temperature,
  history: History,
  pace: fn(Step, Int) -> Rate,
) {
  require step.passes(reached) and is_allowed_for(step, history, pace)
  claim time_as_keyed(step.ramp_to(reached)) <= ramp_paced_up(step, reached, pace)
  claim ramp_paced_down(step, reached, pace) <= time_as_recorded(step.ramp_to(reached), history)

  spec whole = attoseconds(1h)
  spec ramp = step.ramp_to(reached)
  prove every degree in degrees_of(ramp) {
    slowest_rate(ramp, history, degree) <= pace(step, degree) <= step.rate
  } by {
    prove degrees_of(step)[degree - min(step.from, step.target)] == degree
  }

  sum_bounds(
    degrees_of(ramp),
    degree => attoseconds(1h).ceil_div(pace(step, degree)),
    whole.ceil_div(step.rate),
    whole,
  )
  sum_le(
    degrees_of(ramp),
    degree => attoseconds(1h) / pace(step, degree),
    degree => attoseconds(1h) / slowest_rate(ramp, history, degree),
  )
}

fn rounded_down(time: i128) -> Duration {
  Duration.checked_from_micros(Int(time / microsecond))
    else panic("a controller's 9,999 steps last under 23,000 years")
}

fn rounded_up(time: i128) -> Duration { rounded_down(time + microsecond - 1) }
