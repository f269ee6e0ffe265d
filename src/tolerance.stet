// How far a rate may be from those that were written. Merging and rounding both go by this.
import ./schedule { Step }
import ./units { Rate }

pub type Percent = Int where 0 <= it <= 100

pub spec fn ramps_are_within(steps: [Step], rate: Int, tolerance: Int) -> Bool {
  every step in steps {
    step.target == step.from or (rate - step.rate).abs() * 100 <= step.rate * tolerance
  }
}

// The merged step has a ramp only if one of these does, and then its rate is from the slowest of
// their rates to the fastest.
pub spec fn is_amid_ramps(merged: Step, steps: [Step]) -> Bool {
  if merged.target == merged.from {
    every step in steps { step.target == step.from }
  } else {
    (any step in steps { step.target != step.from and step.rate <= merged.rate })
      and any step in steps { step.target != step.from and step.rate >= merged.rate }
  }
}

// The rates that were written for some ramps.
pub data WrittenRates { slowest: Rate, fastest: Rate }

pub fn WrittenRates.of(rate: Rate) -> WrittenRates { WrittenRates { slowest: rate, fastest: rate } }

pub fn WrittenRates.including(self, rate: Rate) -> WrittenRates {
  WrittenRates { slowest: min(@slowest, rate), fastest: max(@fastest, rate) }
}

// The lowest and highest rates that are within the tolerance of all of them.
pub fn rates_within_tolerance(written: WrittenRates, tolerance: Percent) -> (Int, Int) {
  ((written.fastest * (100 - tolerance)).ceil_div(100), written.slowest * (100 + tolerance) / 100)
}
