// Steps in the proofs of `longest_time` and `longest_part_end`.
part of timing

proof fn at_one_rate(step: Step, history: History, low: Int, high: Int, rate: Int) {
  require low <= high and rate > 0
  require every degree in low..high { slowest_rate(step, history, degree) == rate }
  decreases high - low
  claim longest_ramp_time(step, history, low, high) == (high - low) * (attoseconds(1h) / rate)

  if low < high { at_one_rate(step, history, low, high - 1, rate) }
}

proof fn less_takes_no_longer(step: Step, reached: Temperature, history: History) {
  require step.passes(reached)
  claim longest_time_spec(step.ramp_to(reached), history) <= longest_time_spec(step, history)

  spec ramp = step.ramp_to(reached)
  spec low = min(step.from, step.target)
  spec high = max(step.from, step.target)
  sum_same(
    degrees_of(ramp),
    degree => attoseconds(1h) / slowest_rate(ramp, history, degree),
    degree => attoseconds(1h) / slowest_rate(step, history, degree),
  )

  // What's left of the ramp is above `reached` if it heats, and below if it cools.
  prove range_list(low, high) == range_list(low, reached) + range_list(reached, high)
  prove longest_ramp_time(step, history, low, reached) >= 0
  prove longest_ramp_time(step, history, reached, high) >= 0
}

proof fn slower_takes_longer(degrees: Int, slower: Int, faster: Int) {
  require degrees >= 0 and 0 < slower <= faster
  claim degrees * (attoseconds(1h) / slower) >= degrees * (attoseconds(1h) / faster)
}
