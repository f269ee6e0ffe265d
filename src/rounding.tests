import ./kiln { Controller }
import ./merging
import ./samples { limits_of, written }
import ./tolerance { Percent }

test "a rate goes to the nearest multiple, or halfway to the slower" {
  expect [150, 154, 155, 156].map(rate => nearest_multiple(rate, 10, 1, 300))
    == [150, 150, 150, 160]
  expect [112, 113].map(rate => nearest_multiple(rate, 25, 1, 300)) == [100, 125]
  expect nearest_multiple(147, 1, 1, 300) == 147
}

test "but never to zero, or out of its range" {
  expect nearest_multiple(each(1, 5), 10, 1, 300) == 10
  expect nearest_multiple(308, 10, 1, 308) == 300
  expect nearest_multiple(9999, 10, 1, 9999) == 9990
  expect nearest_multiple(104, 10, 102, 115) == 110
}

// Returns the rate, the target and the hold to key in, once the steps are merged and rounded.
fn keyed(text: Str, tolerance: Percent = 10, rate_step: Rate) -> (Int, Int, Int) {
  limits = limits_of(Controller { steps: 1, max_hold: 120, rate_step }, tolerance: tolerance)
  steps = written(text).steps
  merged = merging.merge(steps, limits)
  (rounded_rate(merged, steps, limits), merged.target, merged.hold)
}

test "some multiple of rate_step has to be within the tolerance, and the kiln's limit" {
  expect keyed("rate=90,target=500 rate=110,target=900", rate_step: 10) fails :no_multiple
  expect keyed("rate=90,target=500 rate=110,target=900", 12, rate_step: 10) == (100, 900, 0)
  expect keyed("rate=90,target=500 rate=111,target=900", rate_step: 10) fails :unlike_rates
  expect keyed("rate=295,target=500 rate=300,target=900", rate_step: 80) fails :no_multiple
  expect keyed("rate=3,target=500 rate=4,target=900", 100, rate_step: 10) fails :no_multiple
}

test "a merged rate is rounded the other way, if only that is within the tolerance" {
  // These merge at 104 and at 106.
  expect keyed("rate=100,target=1000 rate=115,target=1010", rate_step: 10) == (110, 1010, 0)
  expect keyed("rate=97,target=30 rate=110,target=1010", rate_step: 10) == (100, 1010, 0)
}

test "it may be rounded past all of the written rates" {
  expect keyed("rate=146,target=500 rate=148,target=900", rate_step: 10) == (150, 900, 0)
}

test "ramps with one rate are rounded as each would be alone, however far down" {
  expect keyed("rate=16,target=500 rate=16,target=900", 24, rate_step: 10) == (10, 900, 0)
  expect keyed("rate=16,target=500 rate=16,target=900", 25, rate_step: 10) == (20, 900, 0)
  expect keyed("rate=99,target=20 rate=16,target=900", 24, rate_step: 10) == (10, 900, 0)
  expect keyed("rate=16,target=20,hold=5 rate=16,target=20", 0, rate_step: 10) == (20, 20, 5)
  expect keyed("rate=14,target=500 rate=14,target=900", 0, rate_step: 10) == (10, 900, 0)
  expect keyed("rate=14,target=500 rate=99,target=500,hold=5", 0, rate_step: 10) == (10, 500, 5)
}
