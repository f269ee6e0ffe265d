const heating = Step { line: 1, from: 500, rate: 100, target: 1220, hold: 10 }
const cooling = Step { line: 2, from: 1220, rate: 100, target: 600 }
const soak = Step { line: 3, from: 600, rate: 100, target: 600, hold: 30 }

fn parts_of(text: Str, step: Step = heating) -> List<Part> { parse(text, step, :celsius) }

fn complaint(text: Str, step: Step = heating) -> Text {
  _ = parts_of(text, step) catch bad { return bad.problem }
  "none"
}

test "parts are kept in the order written, even if they overlap or repeat" {
  expect parts_of("last 40m+hold+1180-end+540-600+end+600+600")
    == [:last(40), :hold, :to_end(1180), :between(540, 600), :end, :at(600), :at(600)]
}

test "numbers are written as for target and hold, and there may be blanks around + and -" {
  expect parts_of(each("540C-600°C+end", "540 °C - 600\t+  end")) == [:between(540, 600), :end]
  expect parts_of("1180C\t- end") == [:to_end(1180)]
  expect parts_of(each("last 90", "last\t90 min", "last   1h30m", "last 1:30")) == [:last(90)]
}

test "a step passes the temperature that it starts from, and its target" {
  expect parts_of("500+1220+500-1220") == [:at(500), :at(1220), :between(500, 1220)]
  expect parts_of("1220-600+600-end", cooling) == [:between(1220, 600), :to_end(600)]
  expect parts_of("600", soak) == [:at(600)]
}

test "a temperature that the step doesn't pass is refused, with what it runs from and to" {
  expect complaint(each("499", "499-600", "499-end", "600+499"))
    == "names 499°C, which this step doesn't pass (it runs from 500 to 1220°C)"
  expect complaint(each("1221", "1221-700", "700-1221"), cooling)
    == "names 1221°C, which this step doesn't pass (it runs from 1220 to 600°C)"
}

test "a range has to go the way that the kiln does" {
  expect complaint("700-600") == "has a range in the wrong order (the kiln passes 600 before 700°C)"
  expect complaint("600-700", cooling)
    == "has a range in the wrong order (the kiln passes 700 before 600°C)"
  expect complaint("600-600", each(heating, cooling, soak))
    == "has a range whose ends are equal (for a moment, write 600)"
}

expect complaint("hold", cooling) == "names a hold, but this step has none"

test "a time of zero, an empty part and a stray unit are each refused as that" {
  expect complaint(each("last 0", "last 0h", "last 0:00")) == "has a time of zero after last"
  expect complaint(each("", "+", "600+", "+600", "600+ +end")) == "has an empty part"
  expect complaint(each("600F", "540-600F", "540F-end", "40m", "last 40C", "last 1h+30m"))
    .starts_with("has a stray unit")
}

test "nothing else is a part" {
  text = each(
    "no",
    "whole",
    "End",
    "last",
    "last40m",
    "last -5",
    "last end",
    "hold 10m",
    "-600",
    "600-",
    "end-600",
    "end-end",
    "hold-end",
    "600-hold",
    "540--600",
    "540-600-end",
    "600-last 40m",
  )

  examples = "600, end, 540-600, 1180-end, hold or last 40m"
  expect complaint(text) == "has an unknown part \"{text}\" (write one such as {examples})"
}
