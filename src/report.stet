// The wording of what the command prints.
import unicode
import ./limits { Limit }
import ./program { Program, Refusal }
import ./schedule { Step }
import ./studio { Studio }
import ./units { hours_and_minutes }

pub fn numbers_to_key_in(program: Program, studio: Studio) -> Text {
  unit = "°{studio.kiln.scale.letter}"
  var rows: List<List<Text>> = [
    ["Step", "Rate {unit}/h", "Target {unit}", "Hold h:mm", "Written on"],
  ]
  for index, segment in program.segments {
    step = segment.keyed
    hold = hours_and_minutes(step.hold)
    rows.push(["{index + 1}", "{step.rate}", "{step.target}", hold, source(segment.written)])
  }

  "Key in {program.segments.size.with_noun("step", "steps")}:\n"
    + unicode.format_table(rows, [:right, :right, :right, :right])
}

fn source(written: [Step]) -> Text {
  first = written[0]
  if written.size == 1 {
    return if first.is_protected { "line {first.line}, protected" } else { "line {first.line}" }
  }

  rates = written.filter(step => step.degrees() > 0).map(step => "{step.rate}")
  lines = "lines {first.line}-{written[written.size - 1].line}, merged"
  if rates.size > 1 { "{lines} from rates {rates.join(", ")}" } else { lines }
}

pub fn reason(refusal: Refusal, studio: Studio) -> Text {
  match refusal {
    :beyond_limit(step, limit) => "line {step.line} {excess(step, limit, studio)}"
    :too_many_steps(count) =>
      "it has {count} steps, and the controller holds {studio.controller.steps}"
  }
}

fn excess(step: Step, limit: Limit, studio: Studio) -> Text {
  kiln = studio.kiln
  (target, rate) = (kiln.scale.degrees(step.target), kiln.scale.per_hour(step.rate))
  match limit {
    :max_temp => "goes to {target}, and the kiln's limit is {kiln.scale.degrees(kiln.max_temp)}"
    :room => "goes to {target}, which is below the room's {kiln.scale.degrees(kiln.room)}"
    :max_rate => "heats at {rate}, and the kiln's limit is {kiln.scale.per_hour(kiln.max_rate)}"
    :max_cooling =>
      "cools at {rate}, and the kiln's limit is {kiln.scale.per_hour(kiln.max_cooling)}"
    :max_hold => {
      longest = hours_and_minutes(studio.controller.max_hold)
      "holds for {hours_and_minutes(step.hold)}, and the controller's limit is {longest}"
    }
  }
}
