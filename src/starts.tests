import ./history { Record }
import ./kiln { Controller }
import ./parts { Part }
import ./program { Program }
import ./samples { free_settings, limits_of, london, written }
import ./schedule { Schedule, Step }
import ./schedule_files { FewParts, RelativeStep, ScheduleFile }
import ./studio_files { StudioFile }

fn at(minute: Int) -> Moment { Moment.epoch() + 1m * minute }

fn span(from: Int, until: Int) -> Span { Span { from: at(from), until: at(until) } }

fn range(first: Int, last: Int) -> StartRange { StartRange { first: at(first), last: at(last) } }

fn stage(from: Duration, to: Duration) -> Stage {
  Stage { line: 1, earliest_start: from, latest_end: to }
}

fn offered(stages: [Stage], free: [Span]) -> List<StartRange> {
  ranges(suitable(candidates(at(0)), stages, free))
}

test "a stage may touch both ends of the free time, but not pass them by a second" {
  expect offered([stage(1h, 2h)], [span(100, 160)]) == [range(40, 40)]
  expect offered([stage(1h, 2h + 1s)], [span(100, 160)]).is_empty()
  expect offered([stage(1h - 1s, 2h)], [span(100, 160)]).is_empty()
}

test "a moment may come as her free time begins, but not as it ends" {
  expect offered([Stage { ..stage(1h, 1h), is_moment: true }], [span(100, 160)]) == [range(40, 99)]
  expect offered([Stage { ..stage(1h, 2h), is_moment: true }], [span(100, 160)]).is_empty()
  expect offered([Stage { ..stage(1h, 2h - 1us), is_moment: true }], [span(100, 160)])
    == [range(40, 40)]
}

test "a stage can't bridge a short absence" {
  expect offered([stage(0s, 1h)], [span(0, 50), span(51, 120)]) == [range(51, 60)]
}

test "stages may fall in different spans, and all have to fit" {
  free = [span(0, 100), span(600, 700), span(1000, 1040), span(1620, 1700)]
  expect offered([stage(0s, 30m), stage(10h + 15m, 11h)], free) == [range(0, 40), range(1005, 1010)]
}

expect offered([], []) == [range(0, 30_239)]
expect offered([stage(0s, 0s)], []).is_empty()
expect candidates(at(5) + 1s)[0] == at(6)
expect suggestion(range(10, 21)) == at(15) and suggestion(range(10, 600)) == at(40)

// Most of these rates can be merged, and cover a degree in no whole number of microseconds. Even
// so, the moves often add up to a whole minute, where any error in rounding shows.
table DrawnRate | rate: Int {
  a             | 140
  b             | 130
  c             | 143
  d             | 154
  e             | 60
  f             | 300
}

table Move | degrees: Int {
  up       | 80
  less_up  | 60
  nudge    | 10
  even_up  | 70
  far_up   | 130
  stay     | 0
  down     | -70
}

// Three rows are the same so that most steps have no hold, since one can stop a merge.
table Hold | minutes: Int {
  a        | 0
  b        | 0
  c        | 0
  short    | 1
  long     | 95
}

type Level = Int where 0 <= it <= 9
type Day = Int where 0 <= it <= 6
type Hour = Int where 0 <= it <= 23
type FewSlots = Int where 1 <= it <= 5
data DrawnStep { rate: DrawnRate, move: Move, hold: Hold, parts: FewParts }
data DrawnRecord { rate: DrawnRate, from: Level, to: Level } where from != to
type FewSteps = List<DrawnStep> where 1 <= it.size <= 5
type FewRecords = List<DrawnRecord> where it.size <= 4

// She's home for 1 to 23 hours from 20 past an hour, on each of 1 to 7 days.
data Window { first_day: Day, more_days: Day, from: Hour, hours: Hour } where hours > 0
type FewWindows = List<Window> where 1 <= it.size <= 3

fn temperature(level: Int) -> Int { 20 + 45 * level }

fn studio_of(drawn: [DrawnRecord], windows: [Window], has_delay_timer: Bool) -> Studio {
  records = drawn.map(record => {
    Record { from: temperature(record.from), to: temperature(record.to), rate: record.rate.rate }
  })

  free = windows.flat_map(window => {
    (from, to) = (window.from * 60 + 20, (window.from + window.hours) % 24 * 60 + 20)
    free_settings(window.first_day, window.first_day + window.more_days, from, to)
  })

  Studio.parse(StudioFile { max_temp: 1260, steps: 5, has_delay_timer, records, free }.text())
}

// Fits the steps into this many slots, or else as few more as will do.
fn program_of(drawn: [DrawnStep], slots: FewSlots, rate_step: Int, studio: Studio) -> Program {
  steps = drawn.map(step => RelativeStep {
    rate: step.rate.rate,
    degrees: step.move.degrees,
    hold: step.hold.minutes,
    parts: step.parts,
  })

  schedule = Schedule.parse(ScheduleFile.of(steps, studio.kiln.room).text, studio.kiln)
  for count in slots..=5 {
    controller = Controller { steps: count, rate_step }
    return Program.fit(schedule, limits_of(controller, studio.kiln)) catch _ { continue }
  }

  panic("five steps fit in five slots")
}

// Looks back from a degree, against the way that the kiln is going, until some records cover it.
fn model_recorded_rate(records: [DrawnRecord], start: Int, direction: Int) -> Int? {
  // Records begin and end at levels, so it's enough to try the degree that leaves each level.
  for tried in 0..=9 {
    level = if direction > 0 { 9 - tried } else { tried }
    if (start - temperature(level)) * direction < 0 { continue }
    next = level + direction
    covering = records.filter(record => {
      record.from <= level < next <= record.to or record.from >= level > next >= record.to
    })

    if not covering.is_empty() { return covering.map(record => record.rate.rate).min() }
  }

  none
}

// In minutes after the start: the times that she's shown, and when her free hours may end.
data Visit { from: Int, to: Int, leaves: Int }

// When a part begins and ends, in a firing that reaches the step's temperatures at these times.
fn model_part(part: Part, step: Step, reached: Map<Int, i128>, minute: i128) -> (i128, i128) {
  (start, end) = (reached[step.from], reached[step.target] + minute * step.hold)
  match part {
    :whole => (start, end)
    :at(degree) => (reached[degree], reached[degree])
    :end => (end, end)
    :between(first, second) => (reached[first], reached[second])
    :to_end(degree) => (reached[degree], end)
    :hold => (end - minute * step.hold, end)
    :last(minutes) => (end - min(minute * minutes, end - start), end)
  }
}

// Fires the program a degree at a time, as fast as it's keyed in and as slowly as recorded, in
// exact fractions of a minute. Returns when someone has to be there.
fn model_attendance(program: Program, records: [DrawnRecord]) -> List<Visit> {
  var minute: i128 = 1
  for segment in program.segments { minute *= segment.keyed.rate }
  for record in records { minute *= record.rate.rate }

  var attendance = List<Visit>(), degree = 20, early: i128 = 0, late: i128 = 0
  for segment in program.segments {
    rate = Int(segment.keyed.rate)
    for step in segment.written {
      var soonest = Map.of_pairs([(degree, early)]), latest = Map.of_pairs([(degree, late)])
      while degree != step.target {
        next = degree + (step.target - degree).sign()
        slowest = model_recorded_rate(records, degree, next - degree) else rate
        early += 60 * minute / rate
        late += 60 * minute / min(slowest, rate)
        degree = next
        soonest[degree] = early
        latest[degree] = late
      }

      early += minute * step.hold
      late += minute * step.hold
      for part in step.attended {
        (begins, ends) = model_part(part, step, soonest, minute)
        ends_late = model_part(part, step, latest, minute).1
        to = Int((ends_late + minute - 1) / minute)
        leaves = if begins == ends { Int(ends_late / minute) + 1 } else { to }
        attendance.push(Visit { from: Int(begins / minute), to, leaves })
      }
    }
  }

  attendance
}

// A week of each season, which begins at midnight UTC on a Monday. London's clocks change at 01:00
// UTC on the Sunday.
table Season | monday: Str  | offset: Int | offset_after: Int {
  winter     | "2027-01-04" | 0           | 0
  spring     | "2027-03-22" | 0           | 60
  autumn     | "2027-10-25" | 60          | 0
}

fn Season.start(self) -> Moment {
  time.parse("{@monday}T00:00:00Z") else panic("that's a time")
}

const day = 24 * 60

// For each minute from the start of the week, how many minutes she's then home for.
fn model_time_at_home(season: Season, windows: [Window], minutes: Size) -> List<Int> {
  var on_the_clock = List.filled(7 * day, false)
  for window in windows {
    for nth in 0..=window.more_days {
      arrives = (window.first_day + nth) * day + window.from * 60 + 20
      for minute in arrives..arrives + window.hours * 60 { on_the_clock[minute % (7 * day)] = true }
    }
  }

  var left = List.filled(minutes + 1, 0)
  for minute in reverse 0..minutes {
    offset = if minute < 6 * day + 60 { season.offset } else { season.offset_after }
    if on_the_clock[(minute + offset) % (7 * day)] { left[minute] = left[minute + 1] + 1 }
  }

  left
}

test "the starts are those at which a model of the firing finds her home" (
  steps: FewSteps,
  slots: FewSlots,
  records: FewRecords,
  windows: FewWindows,
  has_delay_timer: Bool,
  season: Season,
  first_hour: Hour,
) {
  studio = studio_of(records, windows, has_delay_timer)
  program = program_of(steps, slots, each(1, 25), studio)
  monday = season.start()
  first = day + first_hour * 60
  timeline = Timeline.of(program, studio.history)
  found = find(timeline, studio, monday + 1m * first - 1s, london()) catch :never_free { [] }

  var attendance = model_attendance(program, records), expected = List<StartRange>()
  expect attendance.map(visit => (visit.from, visit.to)) == timeline.stages.map(stage => {
    (stage.earliest_start / 1m, stage.latest_end.round_up(1m) / 1m)
  })

  if not has_delay_timer { attendance.push(Visit { from: 0, to: 1, leaves: 1 }) }
  home_for = model_time_at_home(season, windows, first + 23 * day)
  for start in first..first + 21 * day {
    is_home = attendance.all(visit => home_for[start + visit.from] >= visit.leaves - visit.from)
    if not is_home { continue }
    moment = monday + 1m * start
    if expected.first() is some(earliest) and moment - earliest.first >= 168h { break }
    if edit expected.last() is some(latest) and moment - latest.last == 1m {
      latest.last = moment
    } else {
      expected.push(StartRange { first: moment, last: moment })
    }
  }

  expect found == expected
}

test "a firing that suits her ordinary week gets a start, even if the clocks change" (
  window: Window,
  season: Season,
  asked_at: (Day, Hour),
  unattended_days: Day,
) {
  // The attended hold exactly fills the one time in the week that she's home.
  studio = studio_of([], [Window { ..window, more_days: 0 }], has_delay_timer: true)
  wait = "rate=60,target=80,hold={24 * unattended_days}h"
  schedule = written("{wait} rate=60,target=80,hold={window.hours}h,attended")
  program = Program.fit(schedule, limits_of(studio.controller, studio.kiln))
  from = season.start() + 24h * asked_at.0 + 1h * asked_at.1
  expect find(Timeline.of(program, studio.history), studio, from, london()) succeeds
}
