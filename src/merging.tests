import ./kiln { Controller }
import ./samples { limits_of, written }

// Returns the rate, the target and the hold to key in.
fn merged(steps: Str, tolerance: Percent = 10, rate_step: Rate = 1) -> (Int, Int, Int) {
  limits = limits_of(Controller { steps: 1, max_hold: 120, rate_step }, tolerance: tolerance)
  Merged { step, keyed_rate } = merge(written(steps).steps, limits)
  (keyed_rate, step.target, step.hold)
}

test "a merged ramp takes as long as the written ones" {
  // Five hours and then five more, for 1,050 degrees.
  expect merged("rate=100,target=520 rate=110,target=1070,hold=15") == (105, 1070, 15)
}

test "unless that would take a short step out of tolerance" {
  expect merged("rate=100,target=1000 rate=120,target=1010") == (108, 1010, 0)
  expect merged("rate=100,target=30 rate=120,target=1010") == (110, 1010, 0)
}

test "the tolerance is inclusive" {
  expect merged("rate=90,target=500 rate=110,target=900") == (99, 900, 0)
  expect merged("rate=90,target=500 rate=111,target=900") fails :unlike_rates
  expect merged("rate=90,target=500 rate=90,target=900", tolerance: 0) == (90, 900, 0)
  expect merged("rate=90,target=500 rate=91,target=900", tolerance: 0) fails :unlike_rates
}

test "rates can't drift apart a little at a time" {
  expect merged("rate=100,target=200 rate=115,target=400 rate=130,target=600") fails :unlike_rates
}

test "some multiple of rate_step has to be within the tolerance, and the kiln's limit" {
  expect merged("rate=90,target=500 rate=110,target=900", rate_step: 10) fails :no_multiple
  expect merged("rate=90,target=500 rate=110,target=900", 12, rate_step: 10) == (100, 900, 0)
  expect merged("rate=90,target=500 rate=111,target=900", rate_step: 10) fails :unlike_rates
  expect merged("rate=295,target=500 rate=300,target=900", rate_step: 80) fails :no_multiple
  expect merged("rate=3,target=500 rate=4,target=900", 100, rate_step: 10) fails :no_multiple
}

test "a merged rate is rounded the other way, if only that is within the tolerance" {
  // These merge at 104 and at 106.
  expect merged("rate=100,target=1000 rate=115,target=1010", rate_step: 10) == (110, 1010, 0)
  expect merged("rate=97,target=30 rate=110,target=1010", rate_step: 10) == (100, 1010, 0)
}

test "it may be rounded past all of the written rates" {
  expect merged("rate=146,target=500 rate=148,target=900", rate_step: 10) == (150, 900, 0)
}

test "ramps with one rate are rounded as each would be alone, however far down" {
  expect merged("rate=16,target=500 rate=16,target=900", 24, rate_step: 10) == (10, 900, 0)
  expect merged("rate=16,target=500 rate=16,target=900", 25, rate_step: 10) == (20, 900, 0)
  expect merged("rate=99,target=20 rate=16,target=900", 24, rate_step: 10) == (10, 900, 0)
  expect merged("rate=16,target=20,hold=5 rate=16,target=20", 0, rate_step: 10) == (20, 20, 5)
  expect merged("rate=14,target=500 rate=14,target=900", 0, rate_step: 10) == (10, 900, 0)
  expect merged("rate=14,target=500 rate=99,target=500,hold=5", 0, rate_step: 10) == (10, 500, 5)
}

test "holds at one temperature add up, whatever their rates" {
  expect merged("rate=100,target=600,hold=20 rate=5,target=600,hold=100") == (100, 600, 120)
  expect merged("rate=100,target=600,hold=21 rate=5,target=600,hold=100") fails :long_hold
  expect merged("rate=100,target=20,hold=5 rate=5,target=20,hold=5") == (100, 20, 10)
}

test "a step that does nothing lends no rate to a merge, and hides no turn" {
  expect merged("rate=5,target=20 rate=100,target=600") == (100, 600, 0)
  expect merged("rate=100,target=600 rate=100,target=600 rate=100,target=20") fails :turn
  expect merged("rate=5,target=20,hold=1 rate=5,target=20 rate=5,target=600") fails :hold
}

expect merged("rate=100,target=500,protected") == (100, 500, 0)
expect merged("rate=100,target=500,protected rate=100,target=900") fails :protected
expect merged("rate=100,target=500 rate=100,target=500,protected") fails :protected
expect merged("rate=100,target=500,hold=1 rate=100,target=900", tolerance: 100) fails :hold
expect merged("rate=100,target=900 rate=100,target=500", tolerance: 100) fails :turn
