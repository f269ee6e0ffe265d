const celsius = Scale.celsius

test "a number may have its own unit, or none" {
  expect celsius.parse_temperature(each("600", "600C", "600°C", "600 °C", "0600")) == 600
  expect celsius.parse_rate(each("150", "150C/h", "150 °C/h")) == 150
  expect parse_minutes(each("120", "120m", "120 min", "2h", "2h0m", "2:00")) == 120
  expect parse_minutes(each("1h05m", "1h 5min", "1:05")) == 65
}

test "a temperature with any other unit is refused" {
  text = each("600F", "600°F", "600°", "600K", "600C/h", "600m", "600CC", "6 00", "6e2")
  expect celsius.parse_temperature(text) fails BadValue { .. }
  expect Scale.fahrenheit.parse_temperature("600C") fails BadValue { .. }
}

test "a rate with any other unit is refused" {
  expect celsius.parse_rate(each("5C", "5F/h", "5C/min", "5/m", "5h", "5%")) fails BadValue { .. }
}

test "a hold that's unclear or has another unit is refused" {
  text =
    each("30C", "30s", "1d", "1h30", "1:5", "1:60", "1h60m", "1:30m", "1:30:00", "30m1h", "1hm")
  expect parse_minutes(text) fails BadValue { .. }
}

test "only whole numbers of up to four digits are read" {
  text = each("", "-5", "+5", "1.5", "1.5h", "10000", "99999999999999999999", "five")
  expect celsius.parse_temperature(text) fails BadValue { .. }
  expect celsius.parse_rate(text) fails BadValue { .. }
  expect parse_minutes(text) fails BadValue { .. }
  expect parse_count(text) fails BadValue { .. }
}

expect celsius.parse_rate("0") fails BadValue { problem: "should be at least 1" }
expect parse_count("8C") fails BadValue { problem: "has a stray unit (write just a number)" }
expect parse_scale("F") == :fahrenheit
expect parse_scale("K") fails BadValue { problem: "should be C or F" }

test "what's printed reads back the same" (
  scale: Scale,
  target: Temperature,
  rate: Rate,
  hold: Minutes,
) {
  expect scale.parse_temperature(scale.degrees(target)) == target
  expect scale.parse_rate(scale.per_hour(rate)) == rate
  expect parse_minutes(hours_and_minutes(hold)) == hold
}
