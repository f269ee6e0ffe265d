// When each part of a firing happens, counted from its start. The controller never runs ahead of
// its program, but the kiln may fall behind it. So each step has three times:
// - keyed: at the keyed rate. A stage's earliest start goes by this.
// - shortest: the same, but rounded as for an end. The firing's shortest length goes by this.
// - longest: as slowly as the records point to. A stage's latest end goes by this, and so does the
//   firing's longest length.
part timing/specs, timing/lemmas, timing/any_pace

import ./history { History }
import ./parts { Part }
import ./program { Program, Segment }
import ./schedule { Step }
import ./units { Rate, Temperature, max_number }

// An attended part of a step, which may be all of it.
pub data Stage {
  line: Int,
  part: Part = :whole,
  earliest_start: Duration,
  latest_end: Duration,
  is_moment: Bool = false,  // It takes no time in the program, though a slow kiln may put it off.
}

pub type Timeline {
  pub readonly stages: List<Stage>,
  pub readonly shortest: Duration,
  pub readonly longest: Duration,
}
  claim 0s <= @shortest <= @longest

  // Only rounding could put a stage's start after the end at all.
  claim every stage in @stages {
    0s <= stage.earliest_start <= @shortest + 1h and stage.latest_end <= @longest
  }

// Times are added up in attoseconds, and only the totals are rounded to a Duration's microseconds:
// starts down, and ends up. A degree's time is rounded the opposite way, so that ramps which add up
// to exactly an hour come to exactly that.
const microsecond: i128 = 1_000_000_000_000
const minute = 60_000_000 * microsecond
const hour = 60 * minute

pub fn Timeline.of(program: Program, history: History) -> Timeline {
  spec fired = fired_steps_spec(program.segments)

  // There's a stage for each attended part, in the order that she wrote them, and no other.
  claim result.stages.map(stage => (stage.line, stage.part))
    == fired.flat_map(step => step.attended.map(part => (step.line, part)))

  // Each runs from its part's keyed start to its longest end. `any_pace_is_covered` shows that it
  // then covers the part at any pace in between.
  claim are_stages_of(result.stages, fired, fired.size, history)

  // The firing ends no sooner than as keyed, and no later than as recorded. Both are rounded
  // up, so they're the same if no record slows it.
  spec shortest_spec = fired.sum(step => shortest_time_spec(step))
  spec longest_spec = fired.sum(step => longest_time_spec(step, history))
  claim 0 <= attoseconds(result.shortest) - shortest_spec < attoseconds(1us)
  claim 0 <= attoseconds(result.longest) - longest_spec < attoseconds(1us)

  steps = fired_steps(program)
  var stages = List<Stage>(), keyed: i128 = 0, shortest: i128 = 0, longest: i128 = 0
  for at, step in steps {
    invariant keyed == steps[..at].sum(each => keyed_time_spec(each)) and keyed >= 0
    invariant longest == steps[..at].sum(each => longest_time_spec(each, history)) and longest >= 0
    invariant shortest == steps[..at].sum(each => shortest_time_spec(each))
    invariant 0 <= shortest <= longest
    invariant are_stages_of(stages, steps, at, history)

    // Rounding sets these two apart by at most an attosecond for each degree, and no step has more
    // than `max_number` degrees.
    invariant keyed <= shortest + max_number * at

    step_longest = longest_time(step, history)
    stages.append(step.attended.map(part => {
      (begins, ends) = keyed_part_times(step, part)
      Stage {
        line: step.line,
        part,
        earliest_start: rounded_down(keyed + begins),
        latest_end: rounded_up(longest + longest_part_end(step, part, history, step_longest)),
        is_moment: begins == ends,
      }
    }))

    keyed += keyed_time(step)
    shortest += shortest_time(step)
    longest += step_longest
  }

  Timeline { stages, shortest: rounded_up(shortest), longest: rounded_up(longest) }
}

// The written steps, at the rates that are keyed in. Each is timed apart, so that a merge doesn't
// make all of a long ramp attended.
fn fired_steps(program: Program) -> List<Step> {
  claim result == fired_steps_spec(program.segments)

  program.segments.flat_map(segment => {
    segment.written.map(step => Step { ..step, rate: segment.keyed.rate })
  })
}

// How far into its step a part begins and ends, if the kiln keeps up.
fn keyed_part_times(step: Step, part: Part) -> (i128, i128) {
  proved require step.attended.has(part)
  claim result.0 == keyed_part_times_spec(step, part).0
  claim result.1 == keyed_part_times_spec(step, part).1

  // A part never runs backward, or keeps her home outside its own step.
  claim 0 <= result.0 <= result.1 <= keyed_time_spec(step)

  end = keyed_time(step)
  match part {
    :whole => (0, end)
    :at(reached) => (keyed_time_to(step, reached), keyed_time_to(step, reached))
    :end => (end, end)
    :between(first, last) => (keyed_time_to(step, first), keyed_time_to(step, last))
    :to_end(first) => (keyed_time_to(step, first), end)
    :hold => (keyed_time_to(step, step.target), end)
    :last(minutes) => (max(end - minutes * minute, 0), end)
  }
}

fn keyed_time_to(step: Step, temperature: Temperature) -> i128 {
  keyed_time(step.ramp_to(temperature))
}

// How far into its step a part can end, where `step_longest` is the whole step's longest time.
fn longest_part_end(step: Step, part: Part, history: History, step_longest: i128) -> i128 {
  proved require step.attended.has(part) and step_longest == longest_time_spec(step, history)
  claim result == longest_part_end_spec(step, part, history) and 0 <= result <= step_longest

  match part {
    :at(last) | :between(_, last) => {
      proof less_takes_no_longer(step, last, history)
      longest_time(step.ramp_to(last), history)
    }
    :whole | :end | :to_end(_) | :hold | :last(_) => step_longest
  }
}

fn keyed_time(step: Step) -> i128 {
  claim result == keyed_time_spec(step) and result >= 0

  step.degrees() * ((hour + step.rate - 1) / step.rate) + step.hold * minute
}

fn shortest_time(step: Step) -> i128 {
  claim result == shortest_time_spec(step) and result >= 0

  // Only the rounding of each degree sets the two apart.
  claim keyed_time_spec(step) <= result + step.degrees()

  step.degrees() * (hour / step.rate) + step.hold * minute
}

fn longest_time(step: Step, history: History) -> i128 {
  claim result == longest_time_spec(step, history) and result >= 0

  // The kiln is never ahead of its program.
  claim shortest_time_spec(step) <= result

  stretches = history.compare(step)
  var time = step.hold * minute
  for at, stretch in stretches {
    spec reached = stretches[..at].last()?.to else step.from

    invariant time
      == step.hold * minute
        + longest_ramp_time(step, history, min(step.from, reached), max(step.from, reached))

    invariant time >= step.hold * minute + (reached - step.from).abs() * (hour / step.rate)

    rate = match stretch.pace {
      :lagging(slowest) | :guessed(slowest) => slowest
      :managed | :untried => step.rate
    }

    prove reached == stretch.from
    proof slower_takes_longer((stretch.to - stretch.from).abs(), rate, step.rate)
    proof at_one_rate(
      step,
      history,
      min(stretch.from, stretch.to),
      max(stretch.from, stretch.to),
      rate,
    )
    time += (stretch.to - stretch.from).abs() * (hour / rate)
  }

  time
}

fn rounded_down(time: i128) -> Duration {
  Duration.checked_from_micros(Int(time / microsecond))
    else panic("a controller's 9,999 steps last under 23,000 years")
}

fn rounded_up(time: i128) -> Duration { rounded_down(time + microsecond - 1) }
