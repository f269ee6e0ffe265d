import ./kiln { Controller, Kiln }
import ./samples { small_kiln }
import ./schedule_files { RelativeStep, ScheduleFile }

// Steps are drawn from a few values, so that neighbors often can be merged, and often only just.
table DrawnRate | rate: Int {
  a             | 90
  b             | 100
  c             | 110
  d             | 111
  e             | 135
}

// The table is in order, and the model tries every whole rate from its first to its last.
const slowest_drawn = DrawnRate.a.rate
const fastest_drawn = DrawnRate.e.rate

table Move | degrees: Int {
  far_up   | 150
  up       | 40
  nudge    | 1
  stay     | 0
  down     | -30
}

// Four rows are the same so that most steps are plain, since a hold or protection can stop a merge.
table Extra | hold: Int? | is_protected: Bool {
  a         | none       | false
  b         | none       | false
  c         | none       | false
  d         | none       | false
  held      | 40         | false
  protected | none       | true
}

table DrawnRateStep | size: Int {
  a                 | 2
  b                 | 7
  c                 | 10
  d                 | 20
  e                 | 25
  f                 | 45
  g                 | 60
  h                 | 100
}

// Rounding often runs into these limits, and into only one of them.
const tight_kiln = Kiln { ..small_kiln, max_rate: 140, max_cooling: 135 }

// Two drawn holds can be added together, but three can't.
const max_hold = 100

data Drawn { rate: DrawnRate, move: Move, extra: Extra }
type FewSteps = List<Drawn> where 1 <= it.size <= 8
type FewSlots = Int where 1 <= it <= 8

fn tight_limits(slots: FewSlots, tolerance: Percent, rate_step: Rate) -> Limits {
  controller = Controller { steps: slots, max_hold, rate_step }
  Limits { kiln: tight_kiln, controller, tolerance }
}

fn schedule_of(drawn: [Drawn]) -> Schedule {
  steps = drawn.map(step => RelativeStep {
    rate: step.rate.rate,
    degrees: step.move.degrees,
    hold: step.extra.hold,
    is_protected: step.extra.is_protected,
  })

  Schedule.parse(ScheduleFile.of(steps, tight_kiln.room).text, tight_kiln) catch mistake {
    panic("{mistake.message}")
  }
}

// The model: whether one step at this rate could stand for these, in the words of README.md.
fn model_allows(steps: [Step], rate: Int, tolerance: Int) -> Bool {
  if steps.size == 1 { return rate == steps[0].rate }

  ramps = steps.filter(step => step.target != step.from)
  last_target = steps[steps.size - 1].target
  holds = steps.filter(step => step.hold > 0)
  not steps.any(step => step.is_protected)
    and (ramps.all(step => step.target > step.from) or ramps.all(step => step.target < step.from))
    and ramps.all(step => (rate - step.rate).abs() * 100 <= step.rate * tolerance)
    and holds.all(step => step.target == last_target)
    and steps.sum(step => Int(step.hold)) <= max_hold
}

// The rates that she could be told to key in for these steps, slowest first.
fn model_keyable(steps: [Step], tolerance: Int, rate_step: Int) -> List<Int> {
  is_cooling = steps[steps.size - 1].target < steps[0].from
  limit = if is_cooling { tight_kiln.max_cooling } else { tight_kiln.max_rate }
  written_rates = ramp_rates(steps)
  is_one_rate = written_rates.min() == written_rates.max()
  List.filled_by(limit / rate_step, at => (at + 1) * rate_step).filter(rate => {
    if steps[0].is_protected { return rate == steps[0].rate }
    if written_rates.any(slow => (rate - slow) * 100 > slow * tolerance) { return false }
    is_one_rate or model_allows(steps, rate, tolerance)
  })
}

// Tries every place to cut and every rate.
fn model_fits(steps: [Step], slots: Int, tolerance: Int, rate_step: Int) -> Bool {
  if steps.is_empty() { return true }
  if slots == 0 { return false }
  for end in 1..=steps.size {
    if model_keyable(steps[..end], tolerance, rate_step).is_empty() { continue }
    for rate in slowest_drawn..=fastest_drawn {
      if not model_allows(steps[..end], rate, tolerance) { continue }
      if model_fits(steps[end..], slots - 1, tolerance, rate_step) { return true }
      break
    }
  }

  false
}

test "a schedule is refused only if no merging would fit it" (
  drawn: FewSteps,
  slots: FewSlots,
  coarse: DrawnRateStep,
) {
  rate_step = each(1, coarse.size)
  schedule = schedule_of(drawn)
  tolerance: Percent = each(0, 10, 25)
  limits = tight_limits(slots, tolerance, rate_step)
  program = Program.fit(schedule, limits) catch refusal {
    if refusal is :no_rate(step, problem) {
      expect problem == if step.is_protected { RateProblem.protected } else { :too_slow }
      expect model_keyable([step], tolerance, rate_step).is_empty()
      expect not model_fits(schedule.steps, drawn.size, tolerance, rate_step)
      return
    }

    :too_many_steps(shortfall) = refusal else panic("every drawn step is within the limits")
    fewest = shortfall.splits.size + 1
    expect not model_fits(schedule.steps, slots, tolerance, rate_step)
    expect model_fits(schedule.steps, fewest, tolerance, rate_step)
    expect not model_fits(schedule.steps, fewest - 1, tolerance, rate_step)
    return
  }

  segments = program.segments
  expect segments.size == min(slots, schedule.steps.size)
  expect segments.flat_map(segment => segment.written) == schedule.steps
  for segment in segments {
    expect model_allows(segment.written, segment.unrounded_rate, tolerance)
    expect segment.keyed.rate
      == model_keyable(segment.written, tolerance, rate_step)
        .min_by(rate => { ((rate - segment.unrounded_rate).abs(), rate) })
    expect segment.keyed.target == segment.written[segment.written.size - 1].target
    expect segment.keyed.hold == segment.written.sum(step => Int(step.hold))
  }
}

test "a refusal advises the least tolerance that would do" (
  drawn: FewSteps,
  slots: FewSlots,
  coarse: DrawnRateStep,
) {
  rate_step = each(1, coarse.size)
  schedule = schedule_of(drawn)
  tolerance: Percent = each(0, 10)
  limits = tight_limits(slots, tolerance, rate_step)
  _ = Program.fit(schedule, limits) catch refusal {
    if refusal is :no_rate(_, problem) {
      // Only a ramp that's too slow can be helped by more tolerance.
      most = if problem is :too_slow { tolerance } else { 100 }
      expect not model_fits(schedule.steps, drawn.size, most, rate_step)
      return
    }

    :too_many_steps(shortfall) = refusal else panic("every drawn step is within the limits")
    if shortfall.tolerance_needed is some(needed) {
      expect Program.fit(schedule, Limits { ..limits, tolerance: needed }) succeeds
      expect not model_fits(schedule.steps, slots, needed - 1, rate_step)
    } else {
      expect not model_fits(schedule.steps, slots, 100, rate_step)
    }

    return
  }
}

// Every drawn rate divides this, so a ramp's time is exact in these parts of an hour.
const parts_per_hour = 1_098_900

fn model_time(steps: [Step], rate: fn(Step) -> Int) -> Int {
  steps.sum(step => (step.target - step.from).abs() * parts_per_hour / rate(step))
}

fn ramp_rates(steps: [Step]) -> List<Int> {
  steps.filter(step => step.target != step.from).map(step => Int(step.rate))
}

fn model_merged_rates(steps: [Step], tolerance: Int) -> List<Int> {
  rates = List.filled_by(fastest_drawn - slowest_drawn + 1, above => slowest_drawn + above)
  rates.filter(rate => model_allows(steps, rate, tolerance))
}

// How unlike the steps are, in the words of NOTES.md.
fn model_unlikeness(steps: [Step]) -> Int {
  (some(slowest), some(fastest)) = (ramp_rates(steps).min(), ramp_rates(steps).max()) else return 0
  model_time(steps, _ => slowest) - model_time(steps, _ => fastest)
}

// Tries every way to divide the steps among exactly this many slots.
fn model_least_unlikeness(steps: [Step], slots: Int, tolerance: Int, rate_step: Int) -> Int? {
  if slots == 0 {
    return if steps.is_empty() { 0 } else { none }
  }

  var totals = List<Int>()
  for end in 1..=steps.size {
    if model_merged_rates(steps[..end], tolerance).is_empty() { continue }
    if model_keyable(steps[..end], tolerance, rate_step).is_empty() { continue }
    rest = model_least_unlikeness(steps[end..], slots - 1, tolerance, rate_step) else continue
    totals.push(model_unlikeness(steps[..end]) + rest)
  }

  totals.min()
}

test "the steps that are merged are the most alike" (drawn: FewSteps, coarse: DrawnRateStep) {
  rate_step = each(1, coarse.size)
  schedule = schedule_of(drawn)
  tolerance: Percent = each(10, 25)
  for slots in 1..=drawn.size {
    limits = tight_limits(slots, tolerance, rate_step)
    program = Program.fit(schedule, limits) catch _ { continue }
    expect program.segments.sum(segment => model_unlikeness(segment.written))
      == model_least_unlikeness(schedule.steps, slots, tolerance, rate_step)
  }
}

test "a merged rate is the allowed one that's nearest the written ramps' average" (
  drawn: FewSteps,
  coarse: DrawnRateStep,
) {
  rate_step = each(1, coarse.size)
  tolerance: Percent = each(10, 25)
  for slots in 1..=drawn.size {
    limits = tight_limits(slots, tolerance, rate_step)
    program = Program.fit(schedule_of(drawn), limits) catch _ { continue }
    for segment in program.segments {
      // A rate's miss is how far it would go in the written time, less how far it has to.
      time = model_time(segment.written, step => step.rate)
      distance = model_time(segment.written, _ => 1)
      misses =
        model_merged_rates(segment.written, tolerance).map(rate => (rate * time - distance).abs())
      expect (segment.unrounded_rate * time - distance).abs() == misses.min()
    }
  }
}
