fn at(minute: Int) -> Moment { Moment.epoch() + 1m * minute }

fn span(from: Int, to: Int) -> Span { Span { from: at(from), to: at(to) } }

fn stage(from: Duration, to: Duration) -> Stage {
  Stage { line: 1, earliest_start: from, latest_end: to }
}

fn offered(stages: [Stage], free: [Span]) -> List<Span> {
  ranges(suitable(candidates(at(0)), stages, free))
}

test "a stage may touch both ends of the free time, but not pass them by a second" {
  expect offered([stage(1h, 2h)], [span(100, 160)]) == [span(40, 40)]
  expect offered([stage(1h, 2h + 1s)], [span(100, 160)]).is_empty()
  expect offered([stage(1h - 1s, 2h)], [span(100, 160)]).is_empty()
}

test "a stage can't bridge a short absence" {
  expect offered([stage(0s, 1h)], [span(0, 50), span(51, 120)]) == [span(51, 60)]
}

test "stages may fall in different spans, and all have to fit" {
  free = [span(0, 100), span(600, 700), span(1000, 1040), span(1620, 1700)]
  expect offered([stage(0s, 30m), stage(10h + 15m, 11h)], free) == [span(0, 40), span(1005, 1010)]
}

expect offered([], []) == [span(0, 10_079)]
expect offered([stage(0s, 0s)], []).is_empty()
expect candidates(at(5) + 1s)[0] == at(6)
expect suggestion(span(10, 21)) == at(15) and suggestion(span(10, 600)) == at(40)
