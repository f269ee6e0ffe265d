fn compared(from: Temperature, target: Temperature, rate: Rate) -> List<Stretch> {
  history = History.of([
    Record { from: 600, to: 1100, rate: 120 },
    Record { from: 20, to: 700, rate: 250 },
    Record { from: 800, to: 1000, rate: 60 },
    Record { from: 1000, to: 500, rate: 80 },
  ])

  history.compare(Step { line: 1, from, rate, target })
}

test "the slowest record counts at each temperature" {
  expect compared(20, 1200, 150) == [
    Stretch { from: 20, to: 600, pace: :managed },
    Stretch { from: 600, to: 800, pace: :lagging(120) },
    Stretch { from: 800, to: 1000, pace: :lagging(60) },
    Stretch { from: 1000, to: 1100, pace: :lagging(120) },
    Stretch { from: 1100, to: 1200, pace: :guessed(120) },
  ]
}

test "cooling is compared only with cooling" {
  expect compared(1001, 499, 100) == [
    Stretch { from: 1001, to: 1000, pace: :untried },
    Stretch { from: 1000, to: 500, pace: :lagging(80) },
    Stretch { from: 500, to: 499, pace: :guessed(80) },
  ]
}

expect compared(20, 1100, 60) == [Stretch { from: 20, to: 1100, pace: :managed }]
expect compared(600, 600, 300).is_empty()

// A guess that's no slower than the keyed rate changes nothing.
expect compared(1100, 1200, 120) == [Stretch { from: 1100, to: 1200, pace: :untried }]

test "a guess reaches from one end of the scale to the other" {
  (from, next, target) = each((0, 1, 9999), (9999, 9998, 0))
  history = History.of([Record { from, to: next, rate: 1 }])
  expect history.compare(Step { line: 1, from, rate: 2, target }) == [
    Stretch { from, to: next, pace: :lagging(1) },
    Stretch { from: next, to: target, pace: :guessed(1) },
  ]
}
