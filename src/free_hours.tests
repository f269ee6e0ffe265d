import ./fields { Mistake }
import ./samples { free_settings, london }

fn utc(text: Str) -> Moment { time.parse("2027-{text}:00Z") else panic("that's a time") }

fn hours(lines: Str) -> FreeHours { FreeHours.parse(fields.content_lines(lines)) }

// The free spans of the three days from a time, in UTC.
fn spans(lines: Str, from: Str) -> Text {
  found = hours(lines).during(Span { from: utc(from), until: utc(from) + 72h }, london())
  found
    .map(span => zone.format("%a %H:%M-", span.from) + zone.format("%a %H:%M", span.until))
    .join(", ")
}

test "a range of days may pass the end of the week" {
  expect spans("days=Sat-Mon,from=9:00,to=17:30", "01-09T12:00")
    == "Sat 12:00-Sat 17:30, Sun 09:00-Sun 17:30, Mon 09:00-Mon 17:30"
}

test "hours that touch or overlap are joined, even over Sunday night" {
  lines = "days=mon,from=2:00,to=5:00\ndays=sun,from=22:00,to=2:00\ndays=sun,from=20:00,to=23:00"
  expect spans(lines, "01-09T12:00") == "Sun 20:00-Mon 05:00"
  expect spans("days=mon-sun,from=0:00,to=24:00", "01-09T12:00") == "Sat 12:00-Tue 12:00"
}

test "a night is an hour shorter or longer when the clocks change" {
  expect spans("days=sat,from=22:00,to=6:00", "03-27T00:00") == "Sat 22:00-Sun 05:00"
  expect spans("days=sat,from=22:00,to=6:00", "10-30T00:00") == "Sat 21:00-Sun 06:00"
}

test "hours that can't be read are refused" {
  line = each(
    "days=sat,from=9,to=17:00",
    "days=sat,from=:30,to=17:00",
    "days=sat,from=9:00,to=5:00pm",
    "days=sat,from=9:00,to=24:01",
    "days=sat,from=9:00,to=17:00:30",
    "days=sat,from=24:00,to=2:00",
    "days=sat,from=9:00,to=9:00",
    "days=sat-,from=9:00,to=17:00",
    "days=sat,sun,from=9:00,to=17:00",
  )

  expect hours(line) fails Mistake { line: some(1), .. }
}

// The first and the last minute of every hour, and how each is written.
fn clock_times(digits: Size) -> List<(Int, Text)> {
  List.filled_by(48, at => {
    (hour, minute) = (at / 2, at % 2 * 59)
    (hour * 60 + minute, "{hour.zero_pad(digits)}:{minute.zero_pad(2)}")
  })
}

fn could_be_on_a_12_hour_clock(text: Str) -> Bool {
  text.cut(':').0.to_int() is some(hour) and 1 <= hour <= 12
}

test "hours pass midnight only if they can't be on a 12-hour clock, and no others are refused" {
  (starts, ends) = (clock_times(each(1, 2)), clock_times(each(1, 2)))
  var misread = List<Text>()
  for (from, from_text) in starts {
    for (to, to_text) in ends {
      if from == to { continue }
      line = "days=mon,from={from_text},to={to_text}"
      found: List<WeeklySpan>? = hours(line).weekly_spans() catch _ { none }
      expected: List<WeeklySpan>? = if from < to {
        [WeeklySpan { from, until: to }]
      } else if could_be_on_a_12_hour_clock(from_text) and could_be_on_a_12_hour_clock(to_text) {
        none
      } else {
        [WeeklySpan { from, until: 24 * 60 + to }]
      }

      if found != expected { misread.push(line) }
    }
  }

  expect (misread.size, misread.first()) == (0, none)
}

type HalfHour = Int where 0 <= it < 48
data Window { day: Weekday, from: HalfHour, to: HalfHour }

fn Window.covers(self, wall: zone.LocalTime) -> Bool {
  now = Int(wall.time.hour) * 2 + Int(wall.time.minute) / 30
  is_today = wall.date.weekday() == Int(@day) + 1
  is_tomorrow = wall.date.weekday() == (Int(@day) + 1) % 7 + 1
  if @from < @to {
    is_today and @from <= now < @to
  } else {
    is_today and now >= @from or is_tomorrow and now < @to
  }
}

test "a time is in a span exactly when the wall clock shows a free hour" (drawn: List<Window>) {
  windows = drawn.filter(window => window.from != window.to)
  lines = windows.flat_map(w => free_settings(Int(w.day), Int(w.day), 30 * w.from, 30 * w.to))
  (from, local) = (utc(each("03-24T10:00", "10-27T10:00")), london())
  found = hours(lines.join("\n")).during(Span { from, until: from + week }, local)
  for at in 1..found.size { expect found[at - 1].until < found[at].from }
  for half_hours in 0..7 * 48 {
    moment = from + 30m * half_hours + 15m
    wall = local.to_local(moment)
    expect found.any(span => span.from <= moment < span.until) == windows.any(w => w.covers(wall))
  }
}
