// The wording of what the command prints.
import unicode
import ./limits { Limit }
import ./program { Program, Refusal }
import ./schedule { Step }
import ./studio { Studio }
import ./units { hours_and_minutes }

pub fn numbers_to_key_in(program: Program, studio: Studio) -> Text {
  unit = "°{studio.kiln.scale.letter}"
  var rows: List<List<Text>> = [
    ["Step", "Rate {unit}/h", "Target {unit}", "Hold h:mm", "Written on"],
  ]
  for index, step in program.steps {
    var source = "line {step.line}"
    if step.is_protected { source.add(", protected") }
    rows.push(["{index + 1}", "{step.rate}", "{step.target}", hours_and_minutes(step.hold), source])
  }

  "Key in {program.steps.size.with_noun("step", "steps")}:\n"
    + unicode.format_table(rows, [:right, :right, :right, :right])
}

pub fn reason(refusal: Refusal, studio: Studio) -> Text {
  match refusal {
    :beyond_limit(step, limit) => "line {step.line} {excess(step, limit, studio)}"
    :too_many_steps(count) =>
      "it has {count} steps, and the controller holds {studio.controller.steps}"
  }
}

fn excess(step: Step, limit: Limit, studio: Studio) -> Text {
  kiln = studio.kiln
  (target, rate) = (kiln.scale.degrees(step.target), kiln.scale.per_hour(step.rate))
  match limit {
    :max_temp => "goes to {target}, and the kiln's limit is {kiln.scale.degrees(kiln.max_temp)}"
    :room => "goes to {target}, which is below the room's {kiln.scale.degrees(kiln.room)}"
    :max_rate => "heats at {rate}, and the kiln's limit is {kiln.scale.per_hour(kiln.max_rate)}"
    :max_cooling =>
      "cools at {rate}, and the kiln's limit is {kiln.scale.per_hour(kiln.max_cooling)}"
    :max_hold => {
      longest = hours_and_minutes(studio.controller.max_hold)
      "holds for {hours_and_minutes(step.hold)}, and the controller's limit is {longest}"
    }
  }
}
