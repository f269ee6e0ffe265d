// The parts of a step that its owner can attend, as in `attended=600+1180-end`.
import ./fields { BadValue }
import ./schedule { Step }
import ./units { Minutes, Scale, Temperature }

pub type Part =
  | whole                              // plain `attended`
  | at(Temperature)                    // 600
  | end                                // end
  | between(Temperature, Temperature)  // 540-600
  | to_end(Temperature)                // 1180-end
  | hold                               // hold
  | last(Minutes)                      // last 40m

// A step with this ramp and this hold has such a part.
pub fn Part.fits(self, from: Temperature, target: Temperature, hold: Minutes) -> Bool {
  match self {
    :whole | :end => true
    :at(reached) | :to_end(reached) => from <= reached <= target or from >= reached >= target
    :between(first, second) => from <= first < second <= target or from >= first > second >= target
    :hold => hold > 0
    :last(minutes) => minutes > 0
  }
}

// Reads the value of a step's `attended`.
pub fn parse(text: Str, step: Step, scale: Scale) -> List<Part> {
  claim if succeeds {
    every part in result { part.fits(step.from, step.target, step.hold) }
  }

  var parts = List<Part>()
  for written in text.split('+') {
    part = parse_part(written.trim(), scale)
    check(part, step, scale)
    parts.push(part)
  }

  parts
}

fn parse_part(text: Str, scale: Scale) -> Part {
  if text.is_empty() { fail BadValue { problem: "has an empty part" } }
  if text == "end" { return :end }
  if text == "hold" { return :hold }

  after_last = text.strip_prefix("last ") else text.strip_prefix("last\t")
  if after_last?.trim() is some(time) and starts_with_digit(time) {
    return :last(units.parse_minutes(time))
  }

  match text.split('-').map(side => side.trim()) {
    [only] if starts_with_digit(only) => :at(scale.parse_temperature(only))
    [first, "end"] if starts_with_digit(first) => :to_end(scale.parse_temperature(first))
    [first, second] if starts_with_digit(first) and starts_with_digit(second) =>
      :between(scale.parse_temperature(first), scale.parse_temperature(second))
    else => {
      examples = "600, end, 540-600, 1180-end, hold or last 40m"
      fail BadValue { problem: "has an unknown part \"{text}\" (write one such as {examples})" }
    }
  }
}

fn starts_with_digit(text: Str) -> Bool { text.get(0) is some(first) and first.is_digit() }

// Says what's wrong, if the step has no such part.
fn check(part: Part, step: Step, scale: Scale) {
  claim succeeds == part.fits(step.from, step.target, step.hold)

  match part {
    :whole | :end => {}
    :at(reached) | :to_end(reached) => check_passed(reached, step, scale)
    :between(first, second) => {
      check_passed(first, step, scale)
      check_passed(second, step, scale)
      if first == second {
        fail BadValue { problem: "has a range whose ends are equal (for a moment, write {first})" }
      }

      if (second > first) != (step.target > step.from) {
        order = "the kiln passes {second} before {scale.degrees(first)}"
        fail BadValue { problem: "has a range in the wrong order ({order})" }
      }
    }
    :hold => if step.hold == 0 {
      fail BadValue { problem: "names a hold, but this step has none" }
    }
    :last(minutes) => if minutes == 0 { fail BadValue { problem: "has a time of zero after last" } }
  }
}

fn check_passed(temperature: Temperature, step: Step, scale: Scale) {
  if step.passes(temperature) { return }

  ramp = "it runs from {step.from} to {scale.degrees(step.target)}"
  problem = "names {scale.degrees(temperature)}, which this step doesn't pass ({ramp})"
  fail BadValue { problem }
}
