// When each part of a firing happens, counted from its start. The controller never runs ahead of
// its program, but the kiln may fall behind it, so there's an earliest and a latest time.
import ./history { History }
import ./program { Program }
import ./schedule { Step }

// An attended step, with its ramp and its hold.
pub data Stage { line: Int, earliest_start: Duration, latest_end: Duration }

pub data Timeline {
  stages: List<Stage> = [],
  earliest_end: Duration = 0s,
  latest_end: Duration = 0s,
}

// Times are added up in attoseconds, and only the totals are rounded to a Duration's microseconds:
// starts down, and ends up. A degree's time is rounded the opposite way, so that ramps which add up
// to exactly an hour come to exactly that.
const microsecond: i128 = 1_000_000_000_000
const minute = 60_000_000 * microsecond
const hour = 60 * minute

pub fn Timeline.of(program: Program, history: History) -> Timeline {
  var stages = List<Stage>(), earliest: i128 = 0, latest: i128 = 0
  for step in fired_steps(program) {
    began = earliest
    earliest += programmed_time(step)
    latest += slowest_time(step, history)
    if step.is_attended {
      stages.push(Stage {
        line: step.line,
        earliest_start: rounded_down(began),
        latest_end: rounded_up(latest),
      })
    }
  }

  Timeline { stages, earliest_end: rounded_down(earliest), latest_end: rounded_up(latest) }
}

// The written steps, at the rates that are keyed in. Each is timed apart, so that a merge doesn't
// make all of a long ramp attended.
fn fired_steps(program: Program) -> List<Step> {
  program.segments.flat_map(segment => {
    segment.written.map(step => Step { ..step, rate: segment.keyed.rate })
  })
}

fn programmed_time(step: Step) -> i128 {
  step.degrees() * ((hour + step.rate - 1) / step.rate) + step.hold * minute
}

// Where there's no record, the programmed rate is all that there is to go by.
fn slowest_time(step: Step, history: History) -> i128 {
  var time = step.hold * minute
  for stretch in history.compare(step) {
    rate = match stretch.pace {
      :lagging(best) => best
      :managed | :untried => step.rate
    }

    time += (stretch.to - stretch.from).abs() * (hour / rate)
  }

  time
}

fn rounded_down(time: i128) -> Duration {
  Duration.checked_from_micros(Int(time / microsecond))
    else panic("a controller's 9,999 steps last under 23,000 years")
}

fn rounded_up(time: i128) -> Duration { rounded_down(time + microsecond - 1) }
