import ./history { Record }
import ./kiln { Controller, StepCount }
import ./samples { limits_of, written }

fn timeline(steps: Str, slots: StepCount = 8, records: [Record] = []) -> Timeline {
  program = Program.fit(written(steps), limits_of(Controller { steps: slots }))
  Timeline.of(program, History.of(records))
}

const glaze = "rate=100,target=520,hold=30 rate=200,target=920,hold=15,attended rate=100,target=820"

test "a stage covers its step's ramp and hold" {
  expect timeline(glaze) == Timeline {
    stages: [Stage { line: 2, earliest_start: 5h + 30m, latest_end: 7h + 45m }],
    shortest: 8h + 45m,
    longest: 8h + 45m,
  }
}

test "a slow kiln may end a stage later, but may still begin it on time" {
  records = [
    Record { from: 20, to: 120, rate: 50 },     // An hour is lost before the stage,
    Record { from: 720, to: 1000, rate: 100 },  // another during it,
    Record { from: 900, to: 800, rate: 40 },    // and 72 minutes after it.
    Record { from: 120, to: 720, rate: 200 },   // In between, the kiln keeps up.
  ]

  expect timeline(glaze, records: records) == Timeline {
    stages: [Stage { line: 2, earliest_start: 5h + 30m, latest_end: 9h + 45m }],
    shortest: 8h + 45m,
    longest: 11h + 57m,
  }
}

test "a stage inside a merged step is timed at the merged rate" {
  expect timeline("rate=95,target=420 rate=105,target=820,attended rate=100,target=920", 1).stages
    == [Stage { line: 2, earliest_start: 4h, latest_end: 8h }]
}

// Each stage's start and end in minutes, and whether it's a moment.
fn minutes(steps: Str, slots: StepCount = 8) -> List<(Int, Int, Bool)> {
  timeline(steps, slots).stages.map(stage => {
    (stage.earliest_start / 1m, stage.latest_end / 1m, stage.is_moment)
  })
}

test "where holds are merged, a step's hold and end are still its own" {
  parts = "attended=hold+end+120+last\t25"
  expect minutes("rate=100,target=120,hold=20,{parts} rate=100,target=120,hold=10", 1)
    == [(60, 80, false), (80, 80, true), (60, 60, true), (55, 80, false)]
  expect minutes("rate=100,target=120,hold=20 rate=100,target=120,hold=10,{parts}", 1)
    == [(80, 90, false), (90, 90, true), (80, 80, true), (80, 90, false)]
}

test "any part that takes no time is a moment" {
  expect minutes("rate=100,target=120,attended=120-end rate=100,target=120,attended=last\t5")
    == [(60, 60, true), (60, 60, true)]
}

test "fractions of a microsecond add up, and a stage is rounded outward" {
  // A degree at this rate takes 25,714,285 and 5/7 microseconds.
  climb = List.filled_by(14, at => "rate=140,target={21 + at},attended").join(" ")
  stages = timeline(climb, 14).stages
  expect stages[1] == Stage { line: 2, earliest_start: 25_714_285us, latest_end: 51_428_572us }
  expect stages[7].earliest_start == 3m and stages[13].latest_end == 6m
}
