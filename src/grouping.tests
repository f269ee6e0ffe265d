import ./samples { written }

fn starts(steps: Str, count: StepCount) -> List<Int>? {
  found = try best_starts(written(steps).steps, count, MergeLimits { tolerance: 10, max_hold: 600 })
  found.map(start => Int(start))
}

const climb = "rate=100,target=200 rate=115,target=400 rate=116,target=600 rate=135,target=800"

test "the closest rates are merged first" { expect starts(climb, 3) == [0, 1, 3] }

test "but not if that would rule out a merge that's needed" {
  expect starts(
    "rate=100,target=200 rate=120,target=400 rate=125,target=600 rate=150,target=800",
    2,
  ) == [0, 2]
}

expect starts(climb, 4) == [0, 1, 2, 3]
expect starts(climb, 1) is none
