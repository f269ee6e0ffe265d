import ./samples { small_kiln, written }

// Steps are drawn from a few values, so that neighbors often can be merged, and often only just.
table DrawnRate | rate: Int {
  a             | 90
  b             | 100
  c             | 110
  d             | 111
  e             | 135
}

table Move | degrees: Int {
  far_up   | 150
  up       | 40
  nudge    | 1
  stay     | 0
  down     | -30
}

table Extra | text: Str {
  a         | ""
  b         | ""
  c         | ""
  d         | ""
  hold      | ",hold=40"
  protected | ",protected"
}

data Drawn { rate: DrawnRate, move: Move, extra: Extra }
type FewSteps = List<Drawn> where 1 <= it.size <= 8
type FewSlots = Int where 1 <= it <= 8

fn schedule_of(drawn: [Drawn]) -> Schedule {
  var lines = List<Text>(), target = 20
  for step in drawn {
    target = max(target + step.move.degrees, 20)
    lines.push("rate={step.rate.rate},target={target}{step.extra.text}")
  }

  written(lines.join(" "))
}

// The model: whether one step at this rate could stand for these, in the words of README.md.
fn model_allows(steps: [Step], rate: Int, tolerance: Int) -> Bool {
  if steps.size == 1 { return rate == steps[0].rate }

  ramps = steps.filter(step => step.target != step.from)
  last_target = steps[steps.size - 1].target
  holds = steps.filter(step => step.hold > 0 or step.target == step.from)
  not steps.any(step => step.is_protected)
    and (ramps.all(step => step.target > step.from) or ramps.all(step => step.target < step.from))
    and ramps.all(step => (rate - step.rate).abs() * 100 <= step.rate * tolerance)
    and holds.all(step => step.target == last_target)
    and steps.sum(step => Int(step.hold)) <= 100
}

// Tries every place to cut and every rate.
fn model_fits(steps: [Step], slots: Int, tolerance: Int) -> Bool {
  if steps.is_empty() { return true }
  if slots == 0 { return false }
  for end in 1..=steps.size {
    for rate in 90..=135 {
      if not model_allows(steps[..end], rate, tolerance) { continue }
      if model_fits(steps[end..], slots - 1, tolerance) { return true }
      break
    }
  }

  false
}

test "a schedule is refused only if no merging would fit it" (drawn: FewSteps, slots: FewSlots) {
  schedule = schedule_of(drawn)
  tolerance: Percent = each(0, 10, 25)
  controller = Controller { steps: slots, max_hold: 100 }
  program = Program.fit(schedule, small_kiln, controller, tolerance) catch refusal {
    :too_many_steps(shortfall) = refusal else panic("every drawn step is within the limits")
    fewest = shortfall.splits.size + 1
    expect not model_fits(schedule.steps, slots, tolerance)
    expect model_fits(schedule.steps, fewest, tolerance)
    expect not model_fits(schedule.steps, fewest - 1, tolerance)
    return
  }

  segments = program.segments
  expect segments.size == min(slots, schedule.steps.size)
  expect segments.flat_map(segment => segment.written) == schedule.steps
  for segment in segments {
    expect model_allows(segment.written, segment.keyed.rate, tolerance)
    expect segment.keyed.target == segment.written[segment.written.size - 1].target
    expect segment.keyed.hold == segment.written.sum(step => Int(step.hold))
  }
}
