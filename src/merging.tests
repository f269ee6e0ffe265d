import ./kiln { Controller }
import ./samples { limits_of, written }

// Returns the merged step's rate, target and hold.
fn merged(steps: Str, tolerance: Percent = 10) -> (Int, Int, Int) {
  limits = limits_of(Controller { steps: 1, max_hold: 120 }, tolerance: tolerance)
  step = merge(written(steps).steps, limits)
  (step.rate, step.target, step.hold)
}

test "a merged ramp takes as long as the written ones" {
  // Five hours and then five more, for 1,050 degrees.
  expect merged("rate=100,target=520 rate=110,target=1070,hold=15") == (105, 1070, 15)
}

test "unless that would take a short step out of tolerance" {
  expect merged("rate=100,target=1000 rate=120,target=1010") == (108, 1010, 0)
  expect merged("rate=100,target=30 rate=120,target=1010") == (110, 1010, 0)
}

test "the tolerance is inclusive" {
  expect merged("rate=90,target=500 rate=110,target=900") == (99, 900, 0)
  expect merged("rate=90,target=500 rate=111,target=900") fails :unlike_rates
  expect merged("rate=90,target=500 rate=90,target=900", tolerance: 0) == (90, 900, 0)
  expect merged("rate=90,target=500 rate=91,target=900", tolerance: 0) fails :unlike_rates
}

test "rates can't drift apart a little at a time" {
  expect merged("rate=100,target=200 rate=115,target=400 rate=130,target=600") fails :unlike_rates
}

test "holds at one temperature add up, whatever their rates" {
  expect merged("rate=100,target=600,hold=20 rate=5,target=600,hold=100") == (100, 600, 120)
  expect merged("rate=100,target=600,hold=21 rate=5,target=600,hold=100") fails :long_hold
  expect merged("rate=100,target=20,hold=5 rate=5,target=20,hold=5") == (100, 20, 10)
}

test "a step that does nothing lends no rate to a merge, and hides no turn" {
  expect merged("rate=5,target=20 rate=100,target=600") == (100, 600, 0)
  expect merged("rate=100,target=600 rate=100,target=600 rate=100,target=20") fails :turn
  expect merged("rate=5,target=20,hold=1 rate=5,target=20 rate=5,target=600") fails :hold
}

expect merged("rate=100,target=500,protected") == (100, 500, 0)
expect merged("rate=100,target=500,protected rate=100,target=900") fails :protected
expect merged("rate=100,target=500 rate=100,target=500,protected") fails :protected
expect merged("rate=100,target=500,hold=1 rate=100,target=900", tolerance: 100) fails :hold
expect merged("rate=100,target=900 rate=100,target=500", tolerance: 100) fails :turn
