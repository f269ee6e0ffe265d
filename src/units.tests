const celsius = Scale.celsius

test "a number may have its own unit, or none" {
  expect celsius.parse_temperature(each("600", "600C", "600°C", "600 °C", "0600")) == 600
  expect celsius.parse_rate(each("150", "150C/h", "150 °C/h")) == 150
  expect parse_minutes(each("120", "120m", "120 min", "2h", "2h0m", "2:00")) == 120
  expect parse_minutes(each("1h05m", "1h 5min", "1:05")) == 65
}

test "a temperature with any other unit is refused" {
  text = each("600F", "600°F", "600°", "600K", "600C/h", "600m", "600CC", "6 00", "6e2")
  expect celsius.parse_temperature(text) fails BadValue { .. }
  expect Scale.fahrenheit.parse_temperature("600C") fails BadValue { .. }
}

test "a rate with any other unit is refused" {
  expect celsius.parse_rate(each("5C", "5F/h", "5C/min", "5/m", "5h", "5%")) fails BadValue { .. }
}

test "a hold that's unclear or has another unit is refused" {
  text =
    each("30C", "30s", "1d", "1h30", "1:5", "1:60", "1h60m", "1:30m", "1:30:00", "30m1h", "1hm")
  expect parse_minutes(text) fails BadValue { .. }
}

// This could be 1:05 or 1:50, just as 1:5 could.
expect parse_minutes("1: 5") fails BadValue { .. }

test "only whole numbers of up to four digits are read" {
  text = each("", "-5", "+5", "1.5", "1.5h", "10000", "99999999999999999999", "five")
  expect celsius.parse_temperature(text) fails BadValue { .. }
  expect celsius.parse_rate(text) fails BadValue { .. }
  expect parse_minutes(text) fails BadValue { .. }
  expect parse_count(text) fails BadValue { .. }
}

expect celsius.parse_rate("0") fails BadValue { problem: "should be at least 1" }
expect parse_count("8C") fails BadValue { problem: "has a stray unit (write just a number)" }
expect parse_scale("F") == :fahrenheit
expect parse_scale("K") fails BadValue { problem: "should be C or F" }

test "what's printed reads back the same" (
  scale: Scale,
  target: Temperature,
  rate: Rate,
  hold: Minutes,
) {
  expect scale.parse_temperature(scale.degrees(target)) == target
  expect scale.parse_rate(scale.per_hour(rate)) == rate
  expect parse_minutes(hours_and_minutes(hold)) == hold
}

// Every text of up to five of these pieces.
fn spellings(pieces: [Text]) -> List<Text> {
  var texts: List<Text> = [""]
  for _ in 0..5 {
    texts = texts.flat_map(text => pieces.map(piece => text + piece))
  }

  Set.of(texts).keys()
}

// Splits a text into numbers and units. Returns its shape, as in "#h#m", and the numbers' digits.
fn shape_of(text: Str) -> (Text, List<Text>) {
  var shape = "", numbers = List<Text>()
  for run in text.bytes.chunks_by(byte => byte.is_digit()) {
    part = run.utf8_lossy()
    if run[0].is_digit() { numbers.push(part) }
    shape.add(if run[0].is_digit() { "#" } else { part.trim() })
  }

  (shape, numbers)
}

fn value(number: Str) -> Int { number.to_int() else panic("those are digits") }

// The models follow the table of keys in README.md.
fn model_number(text: Str, shapes: [Text]) -> Int? {
  (shape, [number]) = shape_of(text) else return none
  if shapes.has(shape) and value(number) <= 9999 { value(number) } else { none }
}

fn model_hold(text: Str) -> Int? {
  (shape, [hours, minutes]) = shape_of(text) else {
    return model_number(text, ["#", "#m", "#min"]) else model_number(text, ["#h"]).map(n => n * 60)
  }

  is_clear = shape == "#h#m" or shape == "#h#min" or shape == "#:#" and minutes.size == 2
  if not is_clear or value(hours) > 9999 or value(minutes) > 59 { return none }
  value(hours) * 60 + value(minutes)
}

// Whatever is accepted means what the model says. Only a blank may be refused where it wouldn't be.
fn expect_as_modeled(text: Str, modeled: Int?, parse: fn(Str) -> Int fails BadValue) {
  read = parse(text) catch _ {
    expect modeled is none or text.has(' ')
    return
  }

  expect modeled == read
}

test "no spelling of a hold is guessed at" {
  for text in spellings(["", "0", "5", "60", "h", "m", "in", ":", " ", "."]) {
    expect_as_modeled(text, model_hold(text), each => parse_minutes(each))
  }
}

test "no spelling of a temperature or a rate is guessed at" {
  (scale, own) = each((Scale.celsius, "C"), (Scale.fahrenheit, "F"))
  for text in spellings(["", "0", "125", "°", "C", "F", "/h", " ", "-"]) {
    temperature = model_number(text, ["#", "#{own}", "#°{own}"])
    expect_as_modeled(text, temperature, each => scale.parse_temperature(each))
    rate = model_number(text, ["#", "#{own}/h", "#°{own}/h"])
    expect_as_modeled(text, if rate == 0 { none } else { rate }, each => scale.parse_rate(each))
  }
}
