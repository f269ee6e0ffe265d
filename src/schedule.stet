// A firing schedule as its owner wrote it, with a step on each line.
import ./fields { Fields, Line, Mistake }
import ./kiln { Kiln }
import ./parts { Part }
import ./units { Minutes, Rate, Temperature }

// Go from one temperature to the target at this rate, and then hold there.
pub data Step {
  line: Int,
  from: Temperature,
  rate: Rate,
  target: Temperature,
  hold: Minutes = 0,
  is_protected: Bool = false,
  attended: List<Part> = [],
} where every part in attended { part.fits(from, target, hold) }

// A step with no ramp stays where the kiln already is, so it never uses its rate.
pub fn Step.has_ramp(self) -> Bool { @target != @from }

pub fn Step.degrees(self) -> Temperature { (@target - @from).abs() }

pub fn Step.passes(self, temperature: Temperature) -> Bool {
  min(@from, @target) <= temperature <= max(@from, @target)
}

// Just the step's ramp, as far as this temperature.
pub fn Step.ramp_to(self, temperature: Temperature) -> Step {
  // The claims on a part's times call this too, so they couldn't catch a slip here.
  claim result.from == @from and result.rate == @rate
  claim result.target == temperature and result.hold == 0

  Step { line: @line, from: @from, rate: @rate, target: temperature }
}

pub type Schedule { pub readonly steps: List<Step> }
  claim @steps.size > 0
  claim follow_each_other(@steps)

pub spec fn follow_each_other(steps: [Step]) -> Bool {
  every at in 1..steps.size { steps[at].from == steps[at - 1].target }
}

pub fn Schedule.parse(file: Str, kiln: Kiln) -> Schedule {
  claim if succeeds { result.steps[0].from == kiln.room }

  var steps = List<Step>()
  for line in fields.content_lines(file) {
    from = steps.last()?.target else kiln.room
    steps.push(parse_step(line, from, kiln))
  }

  if steps.is_empty() { fail Mistake { line: none, message: "there are no steps" } }
  Schedule { steps }
}

fn parse_step(line: Line, from: Temperature, kiln: Kiln) -> Step {
  settings = Fields.parse(line, ["rate", "target", "hold", "protected", "attended"])
  target = settings.required("target", text => kiln.scale.parse_temperature(text))
  rate = settings.required("rate", text => {
    if text == "max" { kiln.rate_limit(from, target) } else { kiln.scale.parse_rate(text) }
  })

  step = Step {
    line: line.number,
    from,
    rate,
    target,
    hold: settings.optional("hold", units.parse_minutes) else 0,
    is_protected: settings.flag("protected"),
  }

  if settings.is_bare("attended") { return Step { ..step, attended: [:whole] } }
  attended = settings.optional("attended", text => parts.parse(text, step, kiln.scale))
  Step { ..step, attended: attended else [] }
}
