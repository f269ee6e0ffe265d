// When each part of a firing happens, counted from its start. The controller never runs ahead of
// its program, but the kiln may fall behind it, so there's an earliest and a latest time.
import ./history { History }
import ./program { Program }
import ./schedule { Step }
import ./units { ramp_time }

// An attended step, with its ramp and its hold.
pub data Stage { line: Int, earliest_start: Duration, latest_end: Duration }

pub data Timeline {
  stages: List<Stage> = [],
  earliest_end: Duration = 0s,
  latest_end: Duration = 0s,
}

pub fn Timeline.of(program: Program, history: History) -> Timeline {
  var timeline = Timeline {}
  for segment in program.segments {
    // Each written step is timed apart, so that a merge doesn't make all of a long ramp attended.
    for written in segment.written {
      step = Step { ..written, rate: segment.keyed.rate }
      earliest_start = timeline.earliest_end
      timeline.earliest_end += ramp_time(step.degrees(), step.rate) + 1m * step.hold
      timeline.latest_end += slowest_ramp_time(step, history) + 1m * step.hold
      if step.is_attended {
        timeline.stages.push(Stage {
          line: step.line,
          earliest_start,
          latest_end: timeline.latest_end,
        })
      }
    }
  }

  timeline
}

// Where there's no record, the programmed rate is all that there is to go by.
fn slowest_ramp_time(step: Step, history: History) -> Duration {
  var time = 0s
  for stretch in history.compare(step) {
    rate = match stretch.pace {
      :lagging(best) => best
      :managed | :untried => step.rate
    }

    time += ramp_time((stretch.to - stretch.from).abs(), rate)
  }

  time
}
