import time
import ./history { History, Record }
import ./kiln { Controller }
import ./samples { limits_of, london, written }

// Each begins at midnight UTC. London's clocks change 25 hours later.
table Weekend | saturday: Int | month: Str | start: Str             | offset: Int | offset_after: Int {
  spring      | 27            | "Mar"      | "2027-03-27T00:00:00Z" | 0           | 60
  autumn      | 30            | "Oct"      | "2027-10-30T00:00:00Z" | 60          | 0
}

// The ways that a reader could be told of this minute of the weekend: its day, its time and its
// zone.
fn Weekend.names(self, minute: Int) -> (Text, Text, Text) {
  offset = if minute < 25 * 60 { @offset } else { @offset_after }
  (day, clock) = ((minute + offset) / 1440, (minute + offset) % 1440)
  (
    "{["Sat", "Sun"][day]} {@saturday + day} {@month}",
    "{(clock / 60).zero_pad(2)}:{(clock % 60).zero_pad(2)}",
    if offset == 0 { "GMT" } else { "BST" },
  )
}

// Every minute that she could take this text to mean, if it follows a time on this day.
fn Weekend.meanings(self, text: Str, implied_day: Str = "") -> List<Int> {
  List.filled_by(8 * 60, minute => 21 * 60 + minute).filter(minute => {
    (day, clock, name) = @names(minute)
    time = if day == implied_day { text } else { text.strip_prefix("{day} ") else return false }
    time == clock or time == "{clock} {name}"
  })
}

fn Weekend.expect_span(self, text: Str, from: Int, to: Int) {
  (first, last) = text.cut_text(" to ")
  expect @meanings(first) == [from]
  expect (if last is some(end) { @meanings(end, @names(from).0) } else { [from] }) == [to]
}

// From 22:00 to 03:00 UTC, which takes in midnight and the change.
type Minute = Int where 22 * 60 <= it <= 27 * 60

test "each time that's printed can only mean the one that was found" (
  weekend: Weekend,
  ends: (Minute, Minute),
) {
  (from, to) = (min(ends.0, ends.1), max(ends.0, ends.1))
  saturday = time.parse(weekend.start) else panic("that's a time")

  // The attended step runs from 34 minutes 17 seconds to 42 minutes 51 seconds.
  schedule = written("rate=140,target=100 rate=140,target=120,attended rate=60,target=125")
  program = Program.fit(schedule, limits_of(Controller { steps: 3 }))
  range = StartRange { first: saturday + 1m * from, last: saturday + 1m * to }
  lines = start_times([range], Timeline.of(program, History.of([])), london(), :celsius).lines()
  [_, listed, "", suggested, attended, ending] = lines else panic("there should be six lines")

  start = from + min((to - from) / 2, 30)
  weekend.expect_span(listed.trim(), from, to)
  expect weekend.meanings(suggested.trim_prefix("Suggested start: ")) == [start]
  weekend.expect_span(attended.trim_prefix("  Be there for line 2: "), start + 34, start + 43)
  expect weekend.meanings(ending.trim_prefix("  The program ends by ").trim_suffix("."))
    == [start + 48]
}

type SlowRate = Int where 1 <= it <= 300
type Climb = Int where 1 <= it <= 1240

fn read_minutes(text: Str) -> Int {
  (hours, minutes) = text.cut(':')
  (hours.to_int() else panic("that's h:mm")) * 60 + (minutes?.to_int() else panic("that's h:mm"))
}

test "the lengths are rounded up, and the start plus the longest is the end" (
  rate: SlowRate,
  recorded: SlowRate,
  degrees: Climb,
) {
  schedule = written("rate={rate},target={20 + degrees}")
  program = Program.fit(schedule, limits_of(Controller { steps: 1 }))
  timeline = Timeline.of(program, History.of([Record { from: 20, to: 1260, rate: recorded }]))
  lengths = length(timeline)
    .words()
    .filter(word => word.has(':'))
    .map(word => read_minutes(word.trim_chars(ascii_set(",."))))
  shortest = (60 * degrees).ceil_div(rate)
  longest = (60 * degrees).ceil_div(min(rate, recorded))
  expect lengths == if shortest == longest { List.filled(1, longest) } else { [shortest, longest] }

  start = time.parse("2027-01-09T07:30:00Z") else panic("that's a time")
  utc = zone.parse_posix("UTC0") else panic("that's a zone")
  expect start_times([StartRange { first: start, last: start }], timeline, utc, :celsius)
    .ends_with("ends by {utc.format("%a %-d %b %H:%M", start + 1m * longest)}.\n")
}

type Beyond = Int where 301 <= it <= 9999

test "a step that's refused for its rate is said to do what it does" (rate: Beyond) {
  limits = limits_of(Controller { steps: 3 })
  (before, target, words, limit) = each(
    ("", 21, "heats at", 300),
    ("", 20, "has a rate of", 300),
    ("rate=100,target=600", 601, "heats at", 300),
    ("rate=100,target=600", 600, "has a rate of", 300),
    ("rate=100,target=600", 599, "cools at", 150),
    ("rate=100,target=600 rate=100,target=500", 500, "has a rate of", 300),
  )

  schedule = written("{before} rate={rate},target={target}{each("", ",hold=20")}")
  _ = Program.fit(schedule, limits) catch refusal {
    expect reason(refusal, limits)
      .ends_with(" {words} {rate}°C/h, and the kiln's limit is {limit}°C/h")
    return
  }

  panic("the step should be refused")
}
