// Reads back the table of numbers to key in.

pub data Row {
  step: Int,
  rate: Int,
  rounded_from: Int?,
  target: Int,
  hold: Int,
  first_line: Int,
  last_line: Int,
}

pub fn number(text: Str) -> Int { text.to_int() else panic("{text} isn't a number") }

// Reads a row of the table as she would at the controller.
pub fn read_row(line: Str) -> Row {
  [step, rate, target, hold, _, lines, ..] = line.words().list() else panic("the row is short")
  (hours, some(minutes)) = hold.cut(':') else panic("the hold isn't h:mm")
  expect minutes.size == 2 and number(minutes) < 60
  (first, last) = lines.trim_suffix(",").cut('-')
  Row {
    step: number(step),
    rate: number(rate),
    rounded_from: line.cut_text(", rounded from ").1.map(text => number(text)),
    target: number(target),
    hold: number(hours) * 60 + number(minutes),
    first_line: number(first),
    last_line: number(last else first),
  }
}
