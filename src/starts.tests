import ./program { Program }
import ./samples { written }

fn at(minute: Int) -> Moment { Moment.epoch() + 1m * minute }

fn span(from: Int, to: Int) -> Span { Span { from: at(from), to: at(to) } }

fn stage(from: Duration, to: Duration) -> Stage {
  Stage { line: 1, earliest_start: from, latest_end: to }
}

fn offered(stages: [Stage], free: [Span]) -> List<Span> {
  ranges(suitable(candidates(at(0)), stages, free))
}

test "a stage may touch both ends of the free time, but not pass them by a second" {
  expect offered([stage(1h, 2h)], [span(100, 160)]) == [span(40, 40)]
  expect offered([stage(1h, 2h + 1s)], [span(100, 160)]).is_empty()
  expect offered([stage(1h - 1s, 2h)], [span(100, 160)]).is_empty()
}

test "a stage can't bridge a short absence" {
  expect offered([stage(0s, 1h)], [span(0, 50), span(51, 120)]) == [span(51, 60)]
}

test "stages may fall in different spans, and all have to fit" {
  free = [span(0, 100), span(600, 700), span(1000, 1040), span(1620, 1700)]
  expect offered([stage(0s, 30m), stage(10h + 15m, 11h)], free) == [span(0, 40), span(1005, 1010)]
}

expect offered([], []) == [span(0, 10_079)]
expect offered([stage(0s, 0s)], []).is_empty()
expect candidates(at(5) + 1s)[0] == at(6)
expect suggestion(span(10, 21)) == at(15) and suggestion(span(10, 600)) == at(40)

// These rates all cover a degree in a whole number of seconds, so the model's times are exact.
table DrawnRate | rate: Int {
  slow          | 60
  medium        | 120
  quick         | 200
  fast          | 300
}

type Level = Int where 0 <= it <= 4
type Hour = Int where 0 <= it <= 23
type Hold = Int where 0 <= it <= 90
data DrawnStep { rate: DrawnRate, target: Level, hold: Hold, is_attended: Bool }
data DrawnRecord { rate: DrawnRate, from: Level, to: Level } where from != to
type FewSteps = List<DrawnStep> where 1 <= it.size <= 4

fn temperature(level: Int) -> Int { 20 + 70 * level }

// Fires the steps a degree at a time, as fast as programmed and as slowly as recorded. Returns
// the seconds after the start between which someone has to be there.
fn model_attendance(steps: [DrawnStep], records: [DrawnRecord]) -> List<(Int, Int)> {
  var attendance: List<(Int, Int)> = [(0, 60)]
  var degree = 20, early = 0, late = 0
  for step in steps {
    (began, target) = (early, temperature(step.target))
    while degree != target {
      next = degree + (target - degree).sign()
      covering = records.filter(record => {
        (from, to) = (temperature(record.from), temperature(record.to))
        from <= degree < next <= to or from >= degree > next >= to
      })

      best = covering.map(record => record.rate.rate).max() else step.rate.rate
      early += 3600 / step.rate.rate
      late += 3600 / min(best, step.rate.rate)
      degree = next
    }

    early += 60 * step.hold
    late += 60 * step.hold
    if step.is_attended { attendance.push((began, late)) }
  }

  attendance
}

test "the starts are those at which a model of the firing finds her home" (
  steps: FewSteps,
  records: List<DrawnRecord>,
  home_from: Hour,
) {
  var file = "kiln scale=C,max_temp=300,max_rate=300\ncontroller steps=4\n"
  file.add("free days=mon-sun,from={home_from}:00,to={(home_from + 14) % 24}:00\n")
  for record in records {
    file.add(
      "managed from={temperature(record.from)},to={temperature(record.to)},rate={record.rate.rate}\n"
    )
  }

  lines = steps.map(step => {
    attended = if step.is_attended { ",attended" } else { "" }
    "rate={step.rate.rate},target={temperature(step.target)},hold={step.hold}{attended}"
  })

  studio = Studio.parse(file)
  program = Program.fit(written(lines.join(" ")), studio.kiln, studio.controller, 10)
  timeline = Timeline.of(program, studio.history)
  found = find(timeline, studio, at(0), Zone.new_utc()) catch :never_free { [] }

  attendance = model_attendance(steps, records)
  for minute in 0..24 * 60 {
    is_home = attendance.all(((from, to)) => {
      since_arriving = (minute * 60 + from - home_from * 3600).floor_mod(24 * 3600)
      since_arriving + to - from <= 14 * 3600
    })

    expect found.any(range => range.from <= at(minute) <= range.to) == is_home
  }
}
