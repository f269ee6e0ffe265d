// Rounding a rate to one that the controller takes.
import ./units { Rate }

// The first is no further from the rate than the other, and is the slower if they're as far.
pub spec fn is_as_near(first: Int, other: Int, rate: Int) -> Bool {
  (first - rate).abs() < (other - rate).abs()
    or (first - rate).abs() == (other - rate).abs() and first <= other
}

// Returns the multiple of `rate_step` that's nearest the rate, of those from `lowest` to `highest`.
// Halfway between two, it's the slower.
pub fn nearest_multiple(rate: Rate, rate_step: Rate, lowest: Rate, highest: Rate) -> Rate {
  require lowest.round_up(rate_step) <= highest
  claim result % rate_step == 0 and lowest <= result <= highest
  claim every other in lowest..highest + 1 {
    if other % rate_step == 0 { is_as_near(result, other, rate) }
  }

  claim if lowest <= rate <= highest { (result - rate).abs() < rate_step }

  nearest = (rate + (rate_step - 1) / 2) / rate_step * rate_step
  nearest.clamp(lowest.round_up(rate_step), highest / rate_step * rate_step)
}
