import ./kiln { Controller }
import ./samples { limits_of, written }

fn ends(steps: Str, count: StepCount, rate_step: Int = 1) -> List<Int>? {
  limits = limits_of(Controller { steps: count, rate_step })
  found = try best_ends(written(steps).steps, count, limits)
  found.map(end => Int(end))
}

const climb = "rate=100,target=200 rate=115,target=400 rate=116,target=600 rate=135,target=800"

test "the closest rates are merged first" { expect ends(climb, 3) == [1, 3, 4] }

test "but not if that would rule out a merge that's needed" {
  expect ends("rate=100,target=200 rate=120,target=400 rate=125,target=600 rate=150,target=800", 2)
    == [2, 4]
}

test "or if no rate that the controller takes is near enough to them" {
  steps = "rate=60,target=100 rate=65,target=120 rate=95,target=400 rate=105,target=900"
  expect ends(steps, 3) == [2, 3, 4]
  expect ends(steps, 3, rate_step: 25) == [1, 2, 4]
}

expect ends(climb, 4) == [1, 2, 3, 4]
expect ends(climb, 1) is none

test "the tolerance that's needed may be anything up to 100" {
  steps = written("rate=1,target=30 rate=300,target=600").steps
  expect tolerance_needed(steps, limits_of(Controller { steps: 1 })) == 100
  expect tolerance_needed(steps, limits_of(Controller { steps: 2 })) == 0
}
