// Rules that the report has to keep for any schedule, tried on drawn ones.
import server/scenarios
import /src/history { Record }
import /src/main { fit, paragraph_of, with_files }
import /src/schedule_files { FewParts, RelativeStep, ScheduleFile, Written }
import /src/studio_files { StudioFile, always_free }
import ./table_reader { number, read_row }

// No drawn step is beyond this kiln's limits.
const unlimited_studio = StudioFile { scale: "F", max_temp: 9999, max_rate: 9999 }

table Move | degrees: Int {
  far_up   | 1371
  up       | 140
  nudge    | 1
  stay     | 0
  down     | -73
}

type Extra = plain | commented | spaced | held(Minutes) | protected(Minutes)
type Minutes = Int where 0 <= it <= 9999
type BaseRate = Int where 1 <= it <= 7000
type Faster = Int where 0 <= it <= 40   // In percent, above the schedule's base rate.
type Surplus = Int where -1 <= it <= 4  // How many more steps there are than slots.
type Coarse = Int where 2 <= it <= 50   // A controller's rate_step.
data Drawn { faster: Faster, move: Move, extra: Extra }
type FewSteps = List<Drawn> where 1 <= it.size <= 12

// The steps take turns at the lists of parts to attend.
fn schedule_of(drawn: [Drawn], base: BaseRate, parts: [FewParts] = [[]]) -> ScheduleFile {
  var steps = List<RelativeStep>()
  for at, step in drawn {
    plain = RelativeStep {
      rate: base + base * step.faster / 100,
      degrees: step.move.degrees,
      parts: parts[at % parts.size],
    }

    steps.push(match step.extra {
      :plain => plain
      :commented => RelativeStep { ..plain, layout: :commented }
      :spaced => RelativeStep { ..plain, layout: :after_blank_line }
      :held(minutes) => RelativeStep { ..plain, hold: minutes }
      :protected(minutes) => RelativeStep { ..plain, hold: minutes, is_protected: true }
    })
  }

  ScheduleFile.of(steps, room: 68)
}

fn expect_faithful(printed: Str, steps: [Written], slots: Int, tolerance: Int, rate_step: Int) {
  rows = printed.lines()[2..].map(line => read_row(line))
  expect rows.size == min(slots, steps.size) and printed.starts_with("Key in {rows.size} step")
  expect rows.map(row => row.target).max() == steps.map(step => step.target).max()

  var covered = List<Written>()
  for index, row in rows {
    own = steps.filter(step => row.first_line <= step.line <= row.last_line)
    expect row.step == index + 1 and row.target == own[own.size - 1].target
    expect row.hold == own.sum(step => step.hold)
    unrounded = row.rounded_from else row.rate
    expect row.rate > 0 and row.rate % rate_step == 0 and (row.rate - unrounded).abs() < rate_step
    expect row.rounded_from != row.rate
    is_changed_by_merge = own.any(step => step.has_ramp and step.rate != unrounded)
    for step in own {
      expect step.hold == 0 or step.target == row.target
      expect if own.size == 1 { unrounded == step.rate } else { not step.is_protected }
      expect not step.is_protected or row.rate == step.rate
      expect not step.has_ramp or (row.rate - step.rate) * 100 <= step.rate * tolerance
      if step.has_ramp and is_changed_by_merge {
        expect (unrounded - step.rate).abs() * 100 <= step.rate * tolerance
        expect (row.rate - step.rate).abs() * 100 <= step.rate * tolerance
      }
    }

    covered.extend(own)
  }

  expect covered == steps
}

test "the table that's printed keeps the rules, read against the file" (
  drawn: FewSteps,
  base: BaseRate,
  surplus: Surplus,
  is_fahrenheit: Bool,
  coarse: Coarse,
) with scenarios {
  rate_step = each(1, coarse)
  ScheduleFile { text: schedule, steps } = schedule_of(drawn, base)
  slots = max(steps.size - surplus, 1)
  first_tolerance = each(0, 10)
  scale = if is_fahrenheit { "F" } else { "C" }
  studio = StudioFile {
    ..unlimited_studio,
    scale,
    room: 68,
    steps: slots,
    rate_step,
    free: always_free,
  }

  with_files(schedule, studio, () => {
    var run = fit("--tolerance {first_tolerance}"), tolerance = first_tolerance
    unkeyable = steps.first_where(step => {
      if step.is_protected { return step.rate % rate_step != 0 }
      step.has_ramp and (rate_step - step.rate) * 100 > step.rate * first_tolerance
    })

    if unkeyable is some(step) {
      words = if step.is_protected { "is protected, so its" } else { "has a" }
      expect run.exit_code == 1 and run.stdout == ""
      expect run.stderr.contains("line {step.line} {words} rate of {step.rate}°")
      return
    }

    if run.exit_code == 1 {
      expect run.stdout == "" and steps.size > slots
      if run.stderr.ends_with("No tolerance would make it fit.\n") { return }
      tolerance = number(run.stderr.cut_last(' ').1?.trim_suffix(".\n") else "")
      expect fit("--tolerance {tolerance - 1}").exit_code == 1
      run = fit("--tolerance {tolerance}")
    }

    printed = paragraph_of(run, :numbers)
    expect run.exit_code == 0
    expect printed.lines()[1] == "Step  Rate °{scale}/h  Target °{scale}  Hold h:mm  Written on"
    expect_faithful(printed, steps, slots, tolerance, rate_step)
  })
}

type Degrees = Int where 0 <= it <= 9999
data DrawnRecord { from: Degrees, to: Degrees, rate: BaseRate } where from != to
type FewRecords = List<DrawnRecord> where 1 <= it.size <= 4

fn records_of(drawn: [DrawnRecord]) -> List<Record> {
  drawn.map(record => Record { from: record.from, to: record.to, rate: record.rate })
}

test "the records never change the numbers to key in, or a refusal" (
  drawn: FewSteps,
  base: BaseRate,
  surplus: Surplus,
  records: FewRecords,
) with scenarios {
  schedule = schedule_of(drawn, base).text + "\nrate=max,target=2000"
  slots = max(drawn.size + 1 - surplus, 1)
  studio = StudioFile { ..unlimited_studio, steps: slots, free: always_free }
  with_files(schedule, studio, () => {
    without = fit()
    scenarios.write_file("studio", StudioFile { ..studio, records: records_of(records) }.text())
    recorded = fit()
    expect paragraph_of(recorded, :numbers) == paragraph_of(without, :numbers)
    expect recorded.exit_code == without.exit_code and recorded.stderr == without.stderr
  })
}

type SomeParts = List<FewParts> where 1 <= it.size <= 4

test "what she attends never changes the numbers, the warnings, the length or a refusal" (
  drawn: FewSteps,
  base: BaseRate,
  surplus: Surplus,
  records: FewRecords,
  parts: SomeParts,
) with scenarios {
  slots = max(drawn.size - surplus, 1)
  studio = StudioFile { ..unlimited_studio, steps: slots, records: records_of(records) }
  with_files(schedule_of(drawn, base).text, studio, () => {
    without = fit()
    scenarios.write_file("glaze", schedule_of(drawn, base, parts).text)
    attended = fit()
    if without.exit_code == 1 {
      expect attended == without
    } else {
      expect without.stdout.contains("The program runs for")
      expect attended.stdout.cut_text("\nStart times").0
        == without.stdout.cut_text("\nStart times").0
    }
  })
}
