// The numbers in a schedule, and how they're written. Each has up to four digits, as on a
// controller's display.
import ./fields { BadValue }

pub const max_number = 9999

pub type Temperature = Int where 0 <= it <= max_number
pub type Rate = Int where 1 <= it <= max_number  // In degrees per hour, up or down.

pub const longest_hold = max_number * 60 + 59
pub type Minutes = Int where 0 <= it <= longest_hold

pub table Scale | letter: Str | usual_room: Temperature {
  celsius       | "C"         | 20
  fahrenheit    | "F"         | 68
}

pub fn parse_scale(text: Str) -> Scale {
  for scale in Scale.all {
    if scale.letter == text { return scale }
  }

  fail BadValue { problem: "should be C or F" }
}

const digits = ascii_set("0123456789")

// Returns the number that the text starts with, and the rest of the text.
fn leading_number(text: Str) -> (Int, Str) {
  end = text.skip(0, digits)
  (written, rest) = (text[..end], text[end..])
  if written.is_empty() or rest.starts_with(".") {
    fail BadValue { problem: "should be a whole number, with no sign" }
  }

  if written.to_int() is some(number) and number <= max_number { return (number, rest.trim()) }
  fail BadValue { problem: "is over {max_number}" }
}

fn stray_unit(expected: Str) -> BadValue {
  BadValue { problem: "has a stray unit (write {expected})" }
}

pub fn parse_count(text: Str) -> Int {
  (number, unit) = leading_number(text)
  if not unit.is_empty() { fail stray_unit("just a number") }
  number
}

pub fn Scale.parse_temperature(self, text: Str) -> Temperature {
  (number, unit) = leading_number(text)
  if not (unit.is_empty() or unit.trim_prefix("°") == @letter) {
    fail stray_unit("{@letter}, which is the kiln's scale, or no unit")
  }

  number
}

pub fn Scale.parse_rate(self, text: Str) -> Rate {
  (number, unit) = leading_number(text)
  if not (unit.is_empty() or unit.trim_prefix("°") == "{@letter}/h") {
    fail stray_unit("{@letter}/h or no unit")
  }

  Rate.of(number) else fail BadValue { problem: "should be at least 1" }
}

// Reads 90, 90m, 90min, 2h, 1h30m or 1:30.
pub fn parse_minutes(text: Str) -> Minutes {
  stray = stray_unit("minutes as 90 or 90m, or hours as 2h, 1h30m or 1:30")
  (number, unit) = leading_number(text)
  if unit is "" | "m" | "min" { return number }
  if unit == "h" { return number * 60 }

  written_minutes = if unit.strip_prefix(":") is some(rest) and rest.size == 2 {
    rest
  } else {
    after_hours = unit.strip_prefix("h") else fail stray
    (after_hours.strip_suffix("m") else after_hours.strip_suffix("min") else fail stray).trim()
  }

  minutes = written_minutes.parse_digits(10) else fail stray
  if minutes > 59 {
    fail BadValue { problem: "has over 59 minutes after its hours" }
  }

  number * 60 + Int(minutes)
}

pub fn Scale.degrees(self, temperature: Int) -> Text { "{temperature}°{@letter}" }

pub fn Scale.per_hour(self, rate: Int) -> Text { "{rate}°{@letter}/h" }

// Writes 90 as 1:30.
pub fn hours_and_minutes(minutes: Int) -> Text { "{minutes / 60}:{(minutes % 60).zero_pad(2)}" }

// How long it takes to heat or cool by this many degrees, to the microsecond below.
pub fn ramp_time(degrees: Temperature, rate: Rate) -> Duration { 1h * degrees / rate }
