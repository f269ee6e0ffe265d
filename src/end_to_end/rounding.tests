// Rounding the rates to multiples of rate_step, and the refusals that come of it.
import server/scenarios { CommandResult }
import /src/history { Record }
import /src/main {
  expect_report, fit, monday_morning, paragraph, recorded_studio, refused, small_studio, with_files,
}
import /src/studio_files { StudioFile }
import ./table_reader { read_row }

test "written and merged rates are rounded, and say what they were" with scenarios {
  schedule = """
    rate=60,target=100,hold=30
    rate=140,target=400
    rate=150,target=600
    rate=160,target=1000
    rate=108,target=1100
    rate=60,target=1220,hold=10,attended
    rate=150,target=1000
    rate=140,target=900,hold=20
    """

  studio = StudioFile {
    steps: 5,
    rate_step: 10,
    records: [Record { from: 20, to: 1220, rate: 160 }, Record { from: 1220, to: 900, rate: 180 }],
    free: ["days=mon-fri,from=18:00,to=23:00", "days=sat-sun,from=7:00,to=23:30"],
  }

  stdout = """
    Key in 5 steps:
    Step  Rate °C/h  Target °C  Hold h:mm  Written on
       1         60        100       0:30  line 1
       2        150       1000       0:00  lines 2-4, merged from rates 140, 150, 160, rounded from 151
       3        110       1100       0:00  line 5, rounded from 108
       4         60       1220       0:10  line 6
       5        150        900       0:20  lines 7-8, merged from rates 150, 140, rounded from 147

    The kiln has managed all of these rates before.
    The program runs for 13:23.

    Start times that suit your free hours:
      Fri 15 Jan 22:16 to 22:59
      Sat 16 Jan 07:00 to 12:35
      Sat 16 Jan 22:16 to 23:29
      Sun 17 Jan 07:00 to 12:35

    Suggested start: Fri 15 Jan 22:37
      Be there for line 6: Sat 16 Jan 07:21 to 09:32
      The program ends by Sat 16 Jan 12:00.

    """

  expect_report(schedule, studio, stdout, from: monday_morning)
}

test "a rate that's halfway goes to the slower, and parts are timed at the rounded rates"
    with scenarios {
  schedule = """
    rate=83,target=180,hold=60
    rate=155,target=630,attended=480
    rate=156,target=950,hold=10,attended=last 40m
    """

  studio = StudioFile { rate_step: 10, records: [Record { from: 20, to: 1000, rate: 200 }] }
  stdout = """
    Key in 3 steps:
    Step  Rate °C/h  Target °C  Hold h:mm  Written on
       1         80        180       1:00  line 1, rounded from 83
       2        150        630       0:00  line 2, rounded from 155
       3        160        950       0:10  line 3, rounded from 156

    The kiln has managed all of these rates before.
    The program runs for 8:10.

    Start times that suit your free hours:
      Sat 16 Jan 07:00 to 09:50
      Sun 17 Jan 07:00 to 09:50

    Suggested start: Sat 16 Jan 07:30
      Be there for line 2, at 480°C: Sat 16 Jan 12:30
      Be there for line 3, during its last 0:40: Sat 16 Jan 15:00 to 15:40
      The program ends by Sat 16 Jan 15:40.

    """

  expect_report(schedule, studio, stdout, from: monday_morning)
}

test "it's the rounded rates that are compared with the records" with scenarios {
  schedule = """
    rate=153,target=620
    rate=117,target=1100,attended
    """

  studio = StudioFile {
    rate_step: 10,
    records: [Record { from: 20, to: 620, rate: 150 }, Record { from: 620, to: 1100, rate: 118 }],
  }

  stdout = """
    Key in 2 steps:
    Step  Rate °C/h  Target °C  Hold h:mm  Written on
       1        150        620       0:00  line 1, rounded from 153
       2        120       1100       0:00  line 2, rounded from 117

    Compared with past firings:
      Step 2 asks for 120°C/h. From 620 to 1100°C the kiln has been as slow as 118°C/h.
    The program runs for 8:00, or up to 8:05 if the kiln falls behind.

    Start times that suit your free hours:
      Sat 16 Jan 07:00 to 09:55
      Sun 17 Jan 07:00 to 09:55

    Suggested start: Sat 16 Jan 07:30
      Be there for line 2: Sat 16 Jan 11:30 to 15:35
      The program ends by Sat 16 Jan 15:35.

    """

  expect_report(schedule, studio, stdout, from: monday_morning)
}

test "a step that only holds has its rate rounded too" with scenarios {
  schedule = """
    rate=333,target=1168
    rate=333,target=1168,hold=30
    rate=max,target=1468,hold=10,attended=end
    rate=108,target=1268
    """

  studio = StudioFile {
    scale: "F",
    max_temp: 2350,
    max_rate: 600,
    rate_step: 25,
    records: [Record { from: 68, to: 1500, rate: 600 }, Record { from: 1500, to: 900, rate: 300 }],
  }

  stdout = """
    Key in 4 steps:
    Step  Rate °F/h  Target °F  Hold h:mm  Written on
       1        325       1168       0:00  line 1, rounded from 333
       2        325       1168       0:30  line 2, rounded from 333
       3        600       1468       0:10  line 3
       4        100       1268       0:00  line 4, rounded from 108

    The kiln has managed all of these rates before.
    The program runs for 6:34.

    Start times that suit your free hours:
      Sat 16 Jan 07:00 to 13:26
      Sun 17 Jan 07:00 to 13:26

    Suggested start: Sat 16 Jan 07:30
      Be there for line 3, at its end: Sat 16 Jan 12:03 to 12:04
      The program ends by Sat 16 Jan 14:04.

    """

  with_unit = studio.text().replace("rate_step=25", "rate_step=25F/h")
  expect_report(schedule, with_unit, stdout, from: monday_morning)
}

test "a rounded rate can leave her with no start" with scenarios {
  schedule = "rate=104,target=620,attended"
  studio = StudioFile {
    rate_step: 10,
    records: [Record { from: 20, to: 620, rate: 150 }],
    free: ["days=sat-sun,from=9:00,to=14:50"],
  }

  stdout = """
    Key in 1 step:
    Step  Rate °C/h  Target °C  Hold h:mm  Written on
       1        100        620       0:00  line 1, rounded from 104

    The kiln has managed all of these rates before.
    The program runs for 6:00.

    """

  with_files(schedule, studio, () => {
    run = fit("--from {monday_morning}")
    expect run.exit_code == 3 and run.stdout == stdout
    expect run.stderr.contains("from 0:00 to 6:00 after the start, for line 1")
  })
}

test "a rate_step of 1 rounds nothing" with scenarios {
  schedule = "rate=104,target=620,attended"
  studio = StudioFile {
    rate_step: 1,
    records: [Record { from: 20, to: 620, rate: 150 }],
    free: ["days=sat-sun,from=9:00,to=14:50"],
  }

  stdout = """
    Key in 1 step:
    Step  Rate °C/h  Target °C  Hold h:mm  Written on
       1        104        620       0:00  line 1

    The kiln has managed all of these rates before.
    The program runs for 5:47.

    Start times that suit your free hours:
      Sat 16 Jan 09:00 to 09:03
      Sun 17 Jan 09:00 to 09:03

    Suggested start: Sat 16 Jan 09:01
      Be there for line 1: Sat 16 Jan 09:01 to 14:48
      The program ends by Sat 16 Jan 14:48.

    """

  expect_report(schedule, studio, stdout, from: monday_morning)
}

test "no rate is rounded to zero, or past the kiln's limit" with scenarios {
  schedule = """
    rate=3,target=20,hold=5
    rate=max,target=600
    rate=max,target=500
    rate=156,target=500,hold=10
    rate=60,target=400,protected
    """

  studio = StudioFile { max_rate: 308, max_cooling: 157, rate_step: 10 }
  expected = """
    Key in 5 steps:
    Step  Rate °C/h  Target °C  Hold h:mm  Written on
       1         10         20       0:05  line 1, rounded from 3
       2        300        600       0:00  line 2, rounded from 308
       3        150        500       0:00  line 3, rounded from 157
       4        160        500       0:10  line 4, rounded from 156
       5         60        400       0:00  line 5, protected
    """

  with_files(schedule, studio, () => { expect paragraph(:numbers) == expected })
}

test "rate=max is rounded down in both directions, and timed from a cold room" with scenarios {
  schedule = "rate=max,target=905\nrate=max,target=605,attended=end"
  studio = StudioFile { ..recorded_studio, max_rate: 308, max_cooling: 157, room: 5, rate_step: 10 }
  stdout = """
    Key in 2 steps:
    Step  Rate °C/h  Target °C  Hold h:mm  Written on
       1        300        905       0:00  line 1, rounded from 308
       2        150        605       0:00  line 2, rounded from 157

    Compared with past firings:
      Step 1 asks for 300°C/h. From 5 to 20°C the kiln has no record, and may be slower.
      Step 1 asks for 300°C/h. From 20 to 905°C the kiln has been as slow as 200°C/h.
    The program runs for 5:00, or up to 6:29 if the kiln falls behind.

    Start times that suit your free hours:
      Sat 16 Jan 07:00 to 11:31
      Sun 17 Jan 07:00 to 11:31

    Suggested start: Sat 16 Jan 07:30
      Be there for line 2, at its end: Sat 16 Jan 12:30 to 13:59
      The program ends by Sat 16 Jan 13:59.

    """

  expect_report(schedule, studio, stdout, from: monday_morning)
}

// Glass is cooled so slowly that a step of 10 is a large part of each rate.
const annealing_studio = StudioFile {
  max_temp: 1260,
  rate_step: 10,
  records: [Record { from: 20, to: 850, rate: 200 }, Record { from: 850, to: 100, rate: 300 }],
}

test "a ramp is rounded down if its nearest multiple is too fast, but a hold isn't" with scenarios {
  schedule = """
    rate=108,target=790,hold=10,attended=end
    rate=max,target=490,protected
    rate=3,target=490,hold=240
    rate=16,target=430
    rate=27,target=400
    rate=27,target=370
    rate=14,target=350
    rate=37,target=310
    """

  studio = StudioFile { ..annealing_studio, steps: 7 }
  stdout = """
    Key in 7 steps:
    Step  Rate °C/h  Target °C  Hold h:mm  Written on
       1        110        790       0:10  line 1, rounded from 108
       2        300        490       0:00  line 2, protected
       3         10        490       4:00  line 3, rounded from 3
       4         10        430       0:00  line 4, rounded from 16
       5         20        370       0:00  lines 5-6, merged from rates 27, 27, rounded from 27
       6         10        350       0:00  line 7, rounded from 14
       7         40        310       0:00  line 8, rounded from 37

    The kiln has managed all of these rates before.
    The program runs for 24:10.

    Start times that suit your free hours:
      Sat 16 Jan 07:00 to 10:49
      Sun 17 Jan 07:00 to 10:49

    Suggested start: Sat 16 Jan 07:30
      Be there for line 1, at its end: Sat 16 Jan 14:40
      The program ends by Sun 17 Jan 07:40.

    """

  expect_report(schedule, studio, stdout, from: monday_morning)
}

test "rounding may speed a ramp up by exactly the tolerance" with scenarios {
  schedule = """
    rate=100,target=800,hold=10,attended
    rate=max,target=500,hold=120
    rate=8,target=480
    rate=16,target=420
    """

  stdout = """
    Key in 4 steps:
    Step  Rate °C/h  Target °C  Hold h:mm  Written on
       1        100        800       0:10  line 1
       2        300        500       2:00  line 2
       3         10        480       0:00  line 3, rounded from 8
       4         20        420       0:00  line 4, rounded from 16

    The kiln has managed all of these rates before.
    The program runs for 15:58.

    Start times that suit your free hours:
      Sat 16 Jan 07:00 to 10:02
      Sun 17 Jan 07:00 to 10:02

    Suggested start: Sat 16 Jan 07:30
      Be there for line 1: Sat 16 Jan 07:30 to 15:28
      The program ends by Sat 16 Jan 23:28.

    """

  expect_report(schedule, annealing_studio, stdout, from: monday_morning, tolerance: 25)
}

test "with no tolerance, a ramp is only ever rounded down" with scenarios {
  schedule = """
    rate=108,target=620,attended
    rate=153,target=920
    """

  studio = StudioFile {
    max_temp: 1260,
    rate_step: 10,
    records: [Record { from: 20, to: 1000, rate: 200 }],
  }

  stdout = """
    Key in 2 steps:
    Step  Rate °C/h  Target °C  Hold h:mm  Written on
       1        100        620       0:00  line 1, rounded from 108
       2        150        920       0:00  line 2, rounded from 153

    The kiln has managed all of these rates before.
    The program runs for 8:00.

    Start times that suit your free hours:
      Sat 16 Jan 07:00 to 12:00
      Sun 17 Jan 07:00 to 12:00

    Suggested start: Sat 16 Jan 07:30
      Be there for line 1: Sat 16 Jan 07:30 to 13:30
      The program ends by Sat 16 Jan 15:30.

    """

  expect_report(schedule, studio, stdout, from: monday_morning, tolerance: 0)
}

test "a slow ramp is refused, and not rushed at the controller's slowest rate" with scenarios {
  schedule = """
    rate=100,target=800,hold=10
    rate=max,target=516,hold=240
    rate=3,target=427
    """

  (options, tolerance) = each(("", 10), ("--tolerance 0", 0), ("--tolerance 100", 100))
  with_files(schedule, annealing_studio, () => {
    slowest = "the controller's slowest rate, 10°C/h, is more than {tolerance}% faster"
    expect fit(options) == refused("line 3 has a rate of 3°C/h, and {slowest}")
  })
}

test "a slow ramp is refused even if it could be merged with others" with scenarios {
  schedule = each(
    "rate=10,target=20\nrate=9,target=100",
    "rate=10,target=50\nrate=9,target=100",
    "rate=10,target=50\nrate=9,target=100\nrate=9,target=150\nrate=10,target=150,hold=5",
  )

  with_files(schedule, StudioFile { ..small_studio, steps: 1, rate_step: 10 }, () => {
    slowest = "the controller's slowest rate, 10°C/h, is more than 11% faster"
    expect fit("--tolerance 11") == refused("line 2 has a rate of 9°C/h, and {slowest}")
    expect read_row(paragraph(:numbers, "--tolerance 12").lines()[2]).rate == 10
  })
}

test "a protected step is refused if the controller doesn't take its rate" with scenarios {
  (step, rate) = each(
    ("rate=55,target=700", 55),
    ("rate=55,target=600,hold=20", 55),
    ("rate=max,target=500", 150),
  )

  studio = StudioFile { ..small_studio, rate_step: 20 }
  with_files("rate=100,target=600,protected\n{step},protected", studio, () => {
    reason = "line 2 is protected, so its rate of {rate}°C/h can't be rounded"
    expect fit() == refused("{reason}, and the controller only takes multiples of 20°C/h")
  })
}

test "a protected rate isn't rounded, even within the tolerance" with scenarios {
  studio = StudioFile { ..recorded_studio, rate_step: 10 }
  with_files("rate=110,target=540\nrate=55,target=600,protected", studio, () => {
    reason = "line 2 is protected, so its rate of 55°C/h can't be rounded"
    expect fit() == refused("{reason}, and the controller only takes multiples of 10°C/h")
  })
}

test "a step is refused if every rate that the controller takes is too fast" with scenarios {
  schedule = "rate=300,target=600\nrate=150,target=500"
  (rate_step, line, limit) = each((151, 2, 150), (300, 2, 150), (301, 1, 300))
  with_files(schedule, StudioFile { ..small_studio, rate_step }, () => {
    reason = "line {line} has to keep to the kiln's limit of {limit}°C/h"
    expect fit() == refused("{reason}, and the controller only takes multiples of {rate_step}°C/h")
  })

  with_files(schedule, StudioFile { ..small_studio, rate_step: 150 }, () => {
    expect fit().exit_code == 0
  })
}

test "a rate that's written beyond the limit is refused, though it would round to it"
    with scenarios {
  studio = StudioFile { ..small_studio, rate_step: 10 }
  with_files("rate=55,target=600,protected\nrate=301,target=700", studio, () => {
    expect fit() == refused("line 2 heats at 301°C/h, and the kiln's limit is 300°C/h")
  })
}

test "steps aren't merged if rounding would take them out of tolerance" with scenarios {
  reason = """
    merging within 10% still leaves 2 steps, and the controller holds 1
      line 2 can't join the step from line 1: no multiple of rate_step that the kiln allows is near enough to their rates
    It would fit with --tolerance 12.
    """

  studio = StudioFile { ..small_studio, steps: 1, rate_step: 10 }
  with_files("rate=90,target=500\nrate=110,target=900", studio, () => {
    expect fit() == refused(reason)
    expect fit("--tolerance 12").exit_code == 0
  })
}

test "a bad rate_step is reported with its file and line" with scenarios {
  (value, problem) =
    each(("0", "should be at least 1"), ("10F/h", "has a stray unit (write C/h or no unit)"))

  studio = StudioFile { rate_step: 1 }.text().replace("rate_step=1", "rate_step={value}")
  with_files("rate=100,target=620,attended", studio, () => {
    stderr = "kilnfit: studio:2: rate_step={value} {problem}\n"
    expect fit() == CommandResult { exit_code: 2, stderr }
  })
}
