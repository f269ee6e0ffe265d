// The stated limits of a kiln and of its controller.
import ./fields { BadValue, Fields, Line }
import ./units { Minutes, Rate, Scale, Temperature, longest_hold }

pub data Kiln {
  scale: Scale,
  room: Temperature,  // Where every firing starts.
  max_temp: Temperature,
  max_rate: Rate,
  max_cooling: Rate,
}

pub fn Kiln.parse(line: Line) -> Kiln {
  settings = Fields.parse(line, ["scale", "max_temp", "max_rate", "max_cooling", "room"])
  scale = settings.required("scale", units.parse_scale)
  max_temp = settings.required("max_temp", text => scale.parse_temperature(text))
  max_rate = settings.required("max_rate", text => scale.parse_rate(text))
  max_cooling = settings.optional("max_cooling", text => scale.parse_rate(text)) else max_rate
  room = settings.optional("room", text => scale.parse_temperature(text)) else scale.usual_room
  Kiln { scale, room, max_temp, max_rate, max_cooling }
}

pub fn Kiln.rate_limit(self, from: Temperature, target: Temperature) -> Rate {
  if target < from { @max_cooling } else { @max_rate }
}

pub type StepCount = Int where it >= 1

pub data Controller {
  steps: StepCount,
  max_hold: Minutes = longest_hold,
  has_delay_timer: Bool = false,
  rate_step: Rate = 1,  // It only takes multiples of this as rates.
}

pub fn Controller.parse(line: Line, scale: Scale) -> Controller {
  settings = Fields.parse(line, ["steps", "max_hold", "delay_timer", "rate_step"])
  Controller {
    steps: settings.required("steps", parse_step_count),
    max_hold: settings.optional("max_hold", units.parse_minutes) else longest_hold,
    has_delay_timer: settings.flag("delay_timer"),
    rate_step: settings.optional("rate_step", text => scale.parse_rate(text)) else 1,
  }
}

fn parse_step_count(text: Str) -> StepCount {
  StepCount.of(units.parse_count(text)) else fail BadValue { problem: "should be at least 1" }
}
