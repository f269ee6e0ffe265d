// The rates that the kiln has managed in past firings.
import ./fields { BadValue, Fields, Line }
import ./kiln { Kiln }
import ./schedule { Step }
import ./units { Rate, Temperature, max_number }

// The kiln went from one temperature to the other at this rate.
pub data Record { from: Temperature, to: Temperature, rate: Rate }

pub fn Record.parse(line: Line, kiln: Kiln) -> Record {
  claim if succeeds { result.from <= kiln.max_temp and result.to <= kiln.max_temp }

  settings = Fields.parse(line, ["from", "to", "rate"])
  from = settings.required("from", text => parse_reached(text, kiln))
  to = settings.required("to", text => parse_reached(text, kiln))
  if from == to { fail settings.mistake("from and to should differ") }
  Record { from, to, rate: settings.required("rate", text => kiln.scale.parse_rate(text)) }
}

// Reads a temperature that the kiln is said to have reached.
fn parse_reached(text: Str, kiln: Kiln) -> Temperature {
  temperature = kiln.scale.parse_temperature(text)
  if temperature > kiln.max_temp {
    fail BadValue { problem: "is above the kiln's limit of {kiln.scale.degrees(kiln.max_temp)}" }
  }

  temperature
}

// For each degree, the slowest rate between it and the next one up. The same rates are kept again
// with their gaps filled, so that a step needn't search for the nearest record.
pub type History {
  heating: Map<Int, Rate>,
  cooling: Map<Int, Rate>,
  nearest_heating: Map<Int, Rate>,
  nearest_cooling: Map<Int, Rate>,
}
  claim every degree: Int {
    @nearest_heating.get(degree) == nearest_in(@heating, degree, true)
  }
  claim every degree: Int {
    @nearest_cooling.get(degree) == nearest_in(@cooling, degree, false)
  }

// The slowest rate between this degree and the next one up, in one direction.
pub spec fn History.slowest(self, degree: Int, is_heating: Bool) -> Rate? {
  if is_heating { @heating.get(degree) } else { @cooling.get(degree) }
}

// The rate that counts at this degree, or else at the nearest recorded one behind it.
pub spec fn History.nearest(self, degree: Int, is_heating: Bool) -> Rate? {
  nearest_in(if is_heating { @heating } else { @cooling }, degree, is_heating)
}

spec fn nearest_in(rates: Map<Int, Rate>, degree: Int, is_heating: Bool) -> Rate? {
  decreases if is_heating { degree + 1 } else { max_number - degree }

  if degree < 0 or degree >= max_number { return none }
  behind = if is_heating { degree - 1 } else { degree + 1 }
  rates.get(degree) else nearest_in(rates, behind, is_heating)
}

spec fn Record.covers(self, degree: Int, is_heating: Bool) -> Bool {
  if is_heating { @from <= degree < @to } else { @to <= degree < @from }
}

spec fn is_slowest_of(slowest: Rate?, records: [Record], degree: Int, is_heating: Bool) -> Bool {
  if slowest is some(rate) {
    (any record in records { record.covers(degree, is_heating) and record.rate == rate })
      and every record in records { not record.covers(degree, is_heating) or record.rate >= rate }
  } else {
    every record in records { not record.covers(degree, is_heating) }
  }
}

pub fn History.of(records: [Record]) -> History {
  // Each degree has the slowest rate of the records that cover it, and none if there are none.
  claim every degree: Int {
    is_slowest_of(result.slowest(degree, true), records, degree, true)
  }

  claim every degree: Int {
    is_slowest_of(result.slowest(degree, false), records, degree, false)
  }

  var heating = Map<Int, Rate>(), cooling = Map<Int, Rate>()
  for record in records {
    edit rates = if record.to > record.from { heating } else { cooling }
    add_record(edit rates, record)
  }

  nearest_heating = with_gaps_filled(heating, is_heating: true)
  nearest_cooling = with_gaps_filled(cooling, is_heating: false)
  History { heating, cooling, nearest_heating, nearest_cooling }
}

// The slowest rate at a degree, once the part of a record that's below `end` has been counted.
spec fn lowered(slowest: Rate?, degree: Int, record: Record, end: Int) -> Rate? {
  if min(record.from, record.to) <= degree < end {
    min(slowest else record.rate, record.rate)
  } else {
    slowest
  }
}

fn add_record(edit rates: Map<Int, Rate>, record: Record) {
  claim every degree: Int {
    rates.get(degree)
      == lowered((old rates).get(degree), degree, record, max(record.from, record.to))
  }

  for degree in min(record.from, record.to)..max(record.from, record.to) {
    invariant every other: Int {
      rates.get(other) == lowered((old rates).get(other), other, record, degree)
    }

    edit slowest = rates.get_or_insert(degree, record.rate)
    slowest = min(slowest, record.rate)
  }
}

// Carries each recorded rate onward, the way that the kiln is going, as far as the next record.
fn with_gaps_filled(rates: Map<Int, Rate>, is_heating: Bool) -> Map<Int, Rate> {
  claim every degree: Int { result.get(degree) == nearest_in(rates, degree, is_heating) }

  var filled = Map<Int, Rate>(), nearest: Rate? = none
  for passed in 0..max_number {
    invariant nearest
      == nearest_in(rates, if is_heating { passed - 1 } else { max_number - passed }, is_heating)
    invariant every other: Int {
      is_passed = if is_heating { other < passed } else { other >= max_number - passed }
      filled.get(other) == if is_passed { nearest_in(rates, other, is_heating) } else { none }
    }

    degree = if is_heating { passed } else { max_number - 1 - passed }
    nearest = rates.get(degree) else nearest
    if nearest is some(rate) { filled[degree] = rate }
  }

  filled
}

// How a programmed rate compares with the records.
pub type Pace =
  | managed        // No record is slower.
  | lagging(Rate)  // This is the slowest record.
  | guessed(Rate)  // There's no record, and the nearest one behind is this slow.
  | untried        // There's no record, and the nearest one behind, if any, isn't slower.

// A part of a ramp that has one pace throughout.
pub data Stretch { from: Temperature, to: Temperature, pace: Pace }

// The stretches go from the start of the step's ramp to this temperature, with no gap or overlap.
pub spec fn lead_to(stretches: [Stretch], step: Step, end: Int) -> Bool {
  (stretches.last()?.to else step.from) == end and every at, stretch in stretches {
    stretch.from == (if at == 0 { step.from } else { stretches[at - 1].to })
      and (step.from <= stretch.from < stretch.to <= step.target
        or step.from >= stretch.from > stretch.to >= step.target)
  }
}

// The stretch's pace is what the records say of each of its degrees.
pub spec fn History.agrees_with(self, stretch: Stretch, step: Step) -> Bool {
  every degree in min(stretch.from, stretch.to)..max(stretch.from, stretch.to) {
    slowest = @slowest(degree, step.target > step.from)
    nearest = @nearest(degree, step.target > step.from)
    match stretch.pace {
      :untried => slowest is none and (nearest else step.rate) >= step.rate
      :guessed(rate) => slowest is none and nearest == rate and rate < step.rate
      :managed => slowest is some(rate) and rate >= step.rate
      :lagging(rate) => slowest == rate and rate < step.rate
    }
  }
}

// Divides a step's ramp into stretches, in the order that the kiln passes through them.
pub fn History.compare(self, step: Step) -> List<Stretch> {
  claim lead_to(result, step, step.target)
  claim every stretch in result { @agrees_with(stretch, step) }

  // Neighboring degrees with the same pace share a stretch.
  claim every at in 1..result.size { result[at].pace != result[at - 1].pace }

  var stretches = List<Stretch>(), from = step.from
  while from != step.target {
    invariant lead_to(stretches, step, from)

    to = if step.target > from { from + 1 } else { from - 1 }
    pace = @pace(from, to, step.rate)
    if edit stretches.last() is some(last) and last.pace == pace {
      last.to = to
    } else {
      stretches.push(Stretch { from, to, pace })
    }

    from = to
  }

  stretches
}

fn History.pace(self, from: Temperature, to: Temperature, rate: Rate) -> Pace {
  recorded = if to > from { @heating.get(from) } else { @cooling.get(to) }
  if recorded is some(slowest) {
    return if slowest >= rate { :managed } else { :lagging(slowest) }
  }

  nearest = if to > from { @nearest_heating.get(from) } else { @nearest_cooling.get(to) }
  if nearest is some(guess) and guess < rate { :guessed(guess) } else { :untried }
}
