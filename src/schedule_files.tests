// Writes a schedule's file from drawn steps. Each test draws its own values for them.
import ./units { max_number }

type Tenths = Int where 0 <= it <= 10  // How far along its ramp a step is.
type FewMinutes = Int where 1 <= it <= 150

pub type DrawnPart =
  | whole
  | at(Tenths)
  | end
  | between(Tenths, Tenths)
  | to_end(Tenths)
  | hold
  | last(FewMinutes)

pub type FewParts = List<DrawnPart> where it.size <= 3

// What to add to a step's line, to attend those of the drawn parts that it has.
fn attended_key(drawn: [DrawnPart], from: Int, target: Int, hold: Int) -> Text {
  if drawn.has(:whole) { return ",attended" }

  along = List.filled_by(11, tenths => from + (target - from) * tenths / 10)
  var parts = List<Text>()
  for part in drawn {
    match part {
      :whole => {}
      :at(tenths) => parts.push("{along[tenths]}")
      :end => parts.push("end")
      :between(a, b) => if along[a] != along[b] {
        parts.push("{along[min(a, b)]}-{along[max(a, b)]}")
      }
      :to_end(tenths) => parts.push("{along[tenths]}-end")
      :hold => if hold > 0 { parts.push("hold") }
      :last(minutes) => parts.push("last\t{minutes}")
    }
  }

  if parts.is_empty() { "" } else { ",attended={parts.join("+")}" }
}

// What's around a step in the file, which shouldn't change its meaning.
pub type Layout = plain | commented | after_blank_line

// A step that goes this many degrees up or down from wherever the one before it ended.
pub data RelativeStep {
  rate: Int,
  degrees: Int,
  hold: Int? = none,  // If it's none, the key is left out.
  is_protected: Bool = false,
  parts: FewParts = [],
  layout: Layout = :plain,
}

// What a line of the file means, worked out without the program's parser.
pub data Written {
  line: Int,
  rate: Int,
  has_ramp: Bool,
  target: Int,
  hold: Int,
  is_protected: Bool,
}

pub data ScheduleFile { text: Text, steps: List<Written> }

// A step stops short if it would go below the room's temperature, or past four digits.
pub fn ScheduleFile.of(relative: [RelativeStep], room: Int) -> ScheduleFile {
  var lines = List<Text>(), steps = List<Written>(), from = room
  for step in relative {
    (target, hold) = ((from + step.degrees).clamp(room, max_number), step.hold else 0)
    var line = "rate={step.rate}{attended_key(step.parts, from, target, hold)},target={target}"
    if step.is_protected { line.add(",protected") }
    if step.hold is not none { line.add(",hold={hold}") }
    match step.layout {
      :plain => {}
      :commented => line.add(" # ,hold=5")
      :after_blank_line => lines.push("")
    }

    lines.push(line)
    steps.push(Written {
      line: lines.size,
      rate: step.rate,
      has_ramp: target != from,
      target,
      hold,
      is_protected: step.is_protected,
    })

    from = target
  }

  ScheduleFile { text: lines.join("\n"), steps }
}
