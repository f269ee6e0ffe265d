// The rates that the kiln has managed in past firings.
import ./fields { Fields, Line }
import ./schedule { Step }
import ./units { Rate, Scale, Temperature }

// The kiln went from one temperature to the other at this rate.
pub data Record { from: Temperature, to: Temperature, rate: Rate }

pub fn Record.parse(line: Line, scale: Scale) -> Record {
  settings = Fields.parse(line, ["from", "to", "rate"])
  from = settings.required("from", text => scale.parse_temperature(text))
  to = settings.required("to", text => scale.parse_temperature(text))
  if from == to { fail settings.mistake("from and to should differ") }
  Record { from, to, rate: settings.required("rate", text => scale.parse_rate(text)) }
}

// For each degree, the best rate between it and the next one up.
pub type History { heating: Map<Int, Rate>, cooling: Map<Int, Rate> }

pub fn History.of(records: [Record]) -> History {
  var history = History { heating: Map(), cooling: Map() }
  for record in records {
    edit rates = if record.to > record.from { history.heating } else { history.cooling }
    for degree in min(record.from, record.to)..max(record.from, record.to) {
      edit best = rates.get_or_insert(degree, record.rate)
      best = max(best, record.rate)
    }
  }

  history
}

// How a programmed rate compares with the records. `lagging` holds the best that they have.
pub type Pace = managed | lagging(Rate) | untried

// A part of a ramp that has one pace throughout.
pub data Stretch { from: Temperature, to: Temperature, pace: Pace }

// Divides a step's ramp into stretches, in the order that the kiln passes through them.
pub fn History.compare(self, step: Step) -> List<Stretch> {
  var stretches = List<Stretch>(), from = step.from
  while from != step.target {
    to = if step.target > from { from + 1 } else { from - 1 }
    pace = @pace(from, to, step.rate)
    if edit stretches.last() is some(last) and last.pace == pace {
      last.to = to
    } else {
      stretches.push(Stretch { from, to, pace })
    }

    from = to
  }

  stretches
}

fn History.pace(self, from: Temperature, to: Temperature, rate: Rate) -> Pace {
  best = (if to > from { @heating.get(from) } else { @cooling.get(to) }) else return :untried
  if best >= rate { :managed } else { :lagging(best) }
}
