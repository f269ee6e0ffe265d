// The hours of the week in which the owner is free, and the real times that they fall on.
import time
import zone { Zone }
import ./fields { BadValue, Fields, Line }

const minutes_per_day = 24 * 60
const minutes_per_week = 7 * minutes_per_day
const week = 7 * 24h
const a_monday = Moment.epoch() + 4 * 24h

type Weekday = mon | tue | wed | thu | fri | sat | sun
type ClockMinute = Int where 0 <= it <= minutes_per_day

// Has an entry for each minute on the wall clock, from midnight at the start of Monday.
pub type FreeHours { is_free: List<Bool> } where is_free.size == minutes_per_week

pub fn FreeHours.parse(lines: [Line]) -> FreeHours {
  var is_free = List.filled(minutes_per_week, false)
  for line in lines {
    settings = Fields.parse(line, ["days", "from", "to"])
    days = settings.required("days", parse_days)
    from = settings.required("from", parse_clock)
    to = settings.required("to", parse_clock)
    if from == minutes_per_day { fail settings.mistake("from should be before 24:00") }
    if from == to {
      fail settings.mistake("from and to should differ (all day is 0:00 to 24:00)")
    }

    end = if to > from { to } else { to + minutes_per_day }
    for day in days {
      for minute in from..end {
        is_free[(day * minutes_per_day + minute) % minutes_per_week] = true
      }
    }
  }

  FreeHours { is_free }
}

// Reads `sat`, or a range such as `fri-mon`. Monday is 0.
fn parse_days(text: Str) -> List<Int> {
  (first_name, last_name) = text.cut('-')
  first = parse_day(first_name)
  last = parse_day(last_name else first_name)
  List.filled_by((last - first).floor_mod(7) + 1, offset => (first + offset) % 7)
}

fn parse_day(name: Str) -> Int {
  day = Weekday.from_name(name.lower_ascii())
    else fail BadValue { problem: "should be a day such as sat, or a range such as mon-fri" }
  Int(day)
}

fn parse_clock(text: Str) -> ClockMinute {
  if text == "24:00" { return minutes_per_day }
  if 4 <= text.size <= 5 and time.TimeOfDay.parse(text.pad_start(5, '0')) is some(clock) {
    return Int(clock.hour) * 60 + Int(clock.minute)
  }

  fail BadValue { problem: "should be a time on the 24-hour clock, such as 18:30" }
}

// A length of real time that includes both of its ends.
pub data Span { from: Moment, to: Moment }

// Returns the free parts of a period, in order, with some time away between each and the next.
pub fn FreeHours.during(self, period: Span, local: Zone) -> List<Span> {
  weekly = @weekly_runs()
  var spans = List<Span>(), at = period.from
  while at < period.to {
    // Take the rest of this week, or just the part before the clocks change.
    offset = 1s * local.offset_at(at).seconds
    monday = a_monday + (at + offset - a_monday).round_down(week) - offset
    end = min(min(monday + week, period.to), local.next_change(at) else period.to)
    for (since, until) in weekly {
      span = Span { from: max(monday + since, at), to: min(monday + until, end) }
      if span.from >= span.to { continue }
      if edit spans.last() is some(last) and last.to == span.from {
        last.to = span.to
      } else {
        spans.push(span)
      }
    }

    at = end
  }

  spans
}

// When each run of free minutes begins and ends, counted from the start of the week.
fn FreeHours.weekly_runs(self) -> List<(Duration, Duration)> {
  var runs = List<(Duration, Duration)>(), since = 0s
  for minutes in @is_free.chunks_by(is_free => is_free) {
    until = since + 1m * minutes.size
    if minutes[0] { runs.push((since, until)) }
    since = until
  }

  runs
}
