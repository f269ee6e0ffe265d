// The hours of the week in which the owner is free, and the real times that they fall on.
import time
import zone { Zone }
import ./fields { BadValue, Fields, Line }

const minutes_per_day = 24 * 60
const minutes_per_week = 7 * minutes_per_day
pub const week = 7 * 24h
const a_monday = Moment.epoch() + 4 * 24h

type Weekday = mon | tue | wed | thu | fri | sat | sun
type ClockMinute = Int where 0 <= it <= minutes_per_day

// Has an entry for each minute on the wall clock, from midnight at the start of Monday.
pub type FreeHours { is_free: List<Bool> } where is_free.size == minutes_per_week

pub fn FreeHours.parse(lines: [Line]) -> FreeHours {
  var is_free = List.filled(minutes_per_week, false)
  for line in lines {
    settings = Fields.parse(line, ["days", "from", "to"])
    days = settings.required("days", parse_days)
    from = settings.required("from", parse_clock)
    to = settings.required("to", parse_clock)
    if from == minutes_per_day { fail settings.mistake("from should be before 24:00") }
    if from == to {
      fail settings.mistake("from and to should differ (all day is 0:00 to 24:00)")
    }

    if to < from and is_on_12_hour_clock(from) and is_on_12_hour_clock(to) {
      problem = "to is earlier than from, and both could be on a 12-hour clock"
      advice = "use the 24-hour clock, or two lines if you do mean overnight"
      fail settings.mistake("{problem} ({advice})")
    }

    end = if to > from { to } else { to + minutes_per_day }
    for day in days {
      for minute in from..end {
        is_free[(day * minutes_per_day + minute) % minutes_per_week] = true
      }
    }
  }

  FreeHours { is_free }
}

// From 1:00 to 12:59.
fn is_on_12_hour_clock(minute: ClockMinute) -> Bool { 1 <= minute / 60 <= 12 }

// Reads `sat`, or a range such as `fri-mon`. Monday is 0.
fn parse_days(text: Str) -> List<Int> {
  (first_name, last_name) = text.cut('-')
  first = parse_day(first_name)
  last = parse_day(last_name else first_name)
  List.filled_by((last - first).floor_mod(7) + 1, offset => (first + offset) % 7)
}

fn parse_day(name: Str) -> Int {
  day = Weekday.from_name(name.lower_ascii())
    else fail BadValue { problem: "should be a day such as sat, or a range such as mon-fri" }
  Int(day)
}

fn parse_clock(text: Str) -> ClockMinute {
  if text == "24:00" { return minutes_per_day }
  if 4 <= text.size <= 5 and time.TimeOfDay.parse(text.pad_start(5, '0')) is some(clock) {
    return Int(clock.hour) * 60 + Int(clock.minute)
  }

  fail BadValue { problem: "should be a time on the 24-hour clock, such as 18:30" }
}

// A length of real time that includes `from` and leaves out `until`. That's why an attended moment
// may come just as her free time begins, but not just as it ends.
pub data Span { from: Moment, until: Moment }

// The wall clock shows a free minute of the week. 1970 began three days after a Monday.
pub spec fn FreeHours.include(self, moment: Moment, local: Zone) -> Bool {
  wall_seconds = moment.micros().floor_div(1_000_000) + local.offset_at(moment).seconds
  @is_free[(wall_seconds.floor_div(60) + 3 * minutes_per_day).floor_mod(minutes_per_week)]
}

// No span is empty, and each ends before any later one begins.
pub spec fn are_apart(spans: [Span]) -> Bool {
  every later, span in spans {
    span.from < span.until and every earlier in 0..later { spans[earlier].until < span.from }
  }
}

pub spec fn is_in_one_of(spans: [Span], moment: Moment) -> Bool {
  any span in spans { span.from <= moment < span.until }
}

// Within this time of 1970, no arithmetic on a week's Moments is clamped.
const millennia = 10_000 * 366 * 24h

// Returns the free parts of a period, in order, with some time away between each and the next.
pub fn FreeHours.during(self, period: Span, local: Zone) -> List<Span> {
  require Moment.epoch() - millennia <= period.from and period.until <= Moment.epoch() + millennia
  claim are_apart(result)
  claim every moment: Moment {
    is_in_one_of(result, moment)
      == (period.from <= moment < period.until and @include(moment, local))
  }

  weekly_spans = @weekly_spans()
  var spans = List<Span>(), at = period.from
  while at < period.until {
    invariant period.from <= at and (at == period.from or at <= period.until)

    // The spans so far are the free times before `at`.
    invariant every moment: Moment {
      is_in_one_of(spans, moment) == (period.from <= moment < at and @include(moment, local))
    }

    // Take the rest of this week, or just the part before the clocks change.
    offset = 1s * local.offset_at(at).seconds
    monday = a_monday + (at + offset - a_monday).round_down(week) - offset
    end = min(min(monday + week, period.until), local.next_change(at) else period.until)
    prove monday <= at < end
    prove (monday.micros() + offset.micros() - a_monday.micros()).floor_mod(week.micros()) == 0
    prove every moment: Moment {
      if at <= moment < end { @include(moment, local) == @is_free[(moment - monday) / 1m] }
    }

    add_weekly_spans(edit spans, weekly_spans, monday, Span { from: at, until: end })
    at = end
  }

  spans
}

// A span that comes round every week, in minutes on the wall clock from the start of Monday.
data WeeklySpan { from: Int, until: Int }

spec fn are_in_one_week(weekly_spans: [WeeklySpan]) -> Bool {
  every later, weekly in weekly_spans {
    0 <= weekly.from < weekly.until <= minutes_per_week
      and every earlier in 0..later { weekly_spans[earlier].until <= weekly.from }
  }
}

spec fn is_in_a_weekly_span(weekly_spans: [WeeklySpan], minute: Int) -> Bool {
  any weekly in weekly_spans { weekly.from <= minute < weekly.until }
}

fn FreeHours.weekly_spans(self) -> List<WeeklySpan> {
  claim are_in_one_week(result)
  claim every minute in 0..minutes_per_week {
    is_in_a_weekly_span(result, minute) == @is_free[minute]
  }

  var weekly_spans = List<WeeklySpan>()
  for minute, is_free in @is_free {
    if not is_free { continue }
    if edit weekly_spans.last() is some(last) and last.until == minute {
      last.until = minute + 1
    } else {
      weekly_spans.push(WeeklySpan { from: minute, until: minute + 1 })
    }
  }

  weekly_spans
}

// Adds what falls in one part of the week that begins on this Monday.
fn add_weekly_spans(
  edit spans: List<Span>,
  weekly_spans: [WeeklySpan],
  monday: Moment,
  part: Span,
) {
  proved require Moment.epoch() - millennia - 2 * week <= monday <= Moment.epoch() + millennia
  proved require are_in_one_week(weekly_spans)
    and monday <= part.from <= part.until <= monday + week
  proved require are_apart(spans) and every span in spans { span.until <= part.from }
  claim are_apart(spans) and every span in spans { span.until <= part.until }
  claim every moment: Moment {
    is_in_one_of(spans, moment)
      == (is_in_one_of(old spans, moment)
        or part.from <= moment < part.until
          and is_in_a_weekly_span(weekly_spans, (moment - monday) / 1m))
  }

  for at, weekly in weekly_spans {
    invariant every span in spans {
      span.until <= part.from or at > 0 and span.until <= monday + 1m * weekly_spans[at - 1].until
    }

    span = Span {
      from: max(monday + 1m * weekly.from, part.from),
      until: min(monday + 1m * weekly.until, part.until),
    }

    if span.from < span.until { add_span(edit spans, span) }
  }
}

fn add_span(edit spans: List<Span>, span: Span) {
  proved require span.from < span.until
  proved require are_apart(spans) and every earlier in spans { earlier.until <= span.from }
  claim are_apart(spans) and every each in spans { each.until <= span.until }
  claim every moment: Moment {
    is_in_one_of(spans, moment)
      == (is_in_one_of(old spans, moment) or span.from <= moment < span.until)
  }

  if edit spans.last() is some(last) and last.until == span.from {
    last.until = span.until
  } else {
    spans.push(span)
  }
}
