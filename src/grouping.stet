// The search for which steps to merge.
import ./kiln { StepCount }
import ./limits { Limits }
import ./merging { Obstacle, Run }
import ./schedule { Step }
import ./tolerance { Percent }

// The best way found so far to divide the first few steps into some number of runs.
data Division { distortion: Duration, last_start: Size }

// Divides the steps into exactly `count` runs that can each be merged, with the least distortion
// in all. Returns where each run ends, or none if there's no way.
pub fn best_ends(steps: [Step], count: StepCount, limits: Limits) -> List<Size>? {
  claim if result is some(ends) { ends.size == count and ends[count - 1] == steps.size }

  // best[end] divides steps[..end], and is keyed by the number of runs.
  var best = List.filled(steps.size + 1, Map<Int, Division>())
  best[0][0] = Division { distortion: 0s, last_start: 0 }
  for start in 0..steps.size {
    earlier = best[start].entry_list()
    if earlier.is_empty() { continue }

    var run = Run.of(steps[start])
    for end in start + 1..=steps.size {
      if end > start + 1 {
        run = run.joined(steps[end - 1], limits) catch _ { break }
      }

      for entry in earlier {
        runs = entry.key + 1
        if not can_finish(steps.size - end, count - runs) { continue }
        distortion = entry.value.distortion + run.distortion()
        if best[end].get(runs) is some(known) and known.distortion <= distortion { continue }
        best[end][runs] = Division { distortion, last_start: start }
      }
    }
  }

  var ends = List<Size>(), end = steps.size
  for runs in reverse 1..count + 1 {
    invariant ends.size == count + 1 - runs and (ends.first() else end) == steps.size

    ends.push(end)
    end = (try best[end].get(runs)).last_start
  }

  ends.reversed()
}

// Every run needs a step, and every step needs a run.
fn can_finish(steps_left: Int, runs_left: Int) -> Bool {
  runs_left <= steps_left and (runs_left > 0 or steps_left == 0 and runs_left == 0)
}

// The step on this line can't join the run of steps that starts on `run_line`.
pub data Split { run_line: Int, line: Int, obstacle: Obstacle }

// Makes each run as long as it can be, and returns what stopped it. That gives the fewest runs,
// because any part of a run can be merged too.
pub fn fewest_splits(steps: [Step], limits: Limits) -> List<Split> {
  require steps.size > 0

  var splits = List<Split>(), run = Run.of(steps[0]), run_line = steps[0].line
  for step in steps[1..] {
    run = run.joined(step, limits) catch obstacle {
      splits.push(Split { run_line, line: step.line, obstacle })
      run_line = step.line
      Run.of(step)
    }
  }

  splits
}

// The least tolerance at which the steps would fit in the controller.
pub fn tolerance_needed(steps: [Step], limits: Limits) -> Percent? {
  require steps.size > 0

  for tolerance in 0..=100 {
    splits = fewest_splits(steps, Limits { ..limits, tolerance })
    if splits.size < limits.controller.steps { return tolerance }
  }

  none
}
