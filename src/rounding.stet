// Rounding a rate to one that the controller takes.
import ./units { Rate }

// Returns the multiple of `rate_step` that's nearest the rate, of those from `lowest` to `highest`.
// Halfway between two, it's the slower.
pub fn nearest_multiple(rate: Rate, rate_step: Rate, lowest: Rate, highest: Rate) -> Rate {
  require lowest.round_up(rate_step) <= highest

  nearest = (rate + (rate_step - 1) / 2) / rate_step * rate_step
  nearest.clamp(lowest.round_up(rate_step), highest / rate_step * rate_step)
}
