// Attending only some parts of a step.
import server/scenarios { CommandResult }
import /src/history { Record }
import /src/main { expect_report, fit, monday_morning, with_files }
import /src/studio_files { StudioFile }

test "attending just the end of a long ramp gets her a start on a working day" with scenarios {
  schedule = """
    rate=80,target=120,hold=60
    rate=110,target=540
    rate=55,target=600,protected
    rate=75,target=1060,hold=10,protected,attended=1010-end
    """

  studio = StudioFile {
    steps: 4,
    records: [Record { from: 20, to: 1100, rate: 160 }],
    free: ["days=mon-fri,from=6:00,to=8:00", "days=mon-fri,from=18:00,to=23:00"],
  }

  stdout = """
    Key in 4 steps:
    Step  Rate °C/h  Target °C  Hold h:mm  Written on
       1         80        120       1:00  line 1
       2        110        540       0:00  line 2
       3         55        600       0:00  line 3, protected
       4         75       1060       0:10  line 4, protected

    The kiln has managed all of these rates before.
    The program runs for 13:28.

    Start times that suit your free hours:
      Mon 11 Jan 06:00 to 07:59
      Mon 11 Jan 18:00 to 18:32
      Tue 12 Jan 06:00 to 07:59
      Tue 12 Jan 18:00 to 18:32
      Wed 13 Jan 06:00 to 07:59
      Wed 13 Jan 18:00 to 18:32
      Thu 14 Jan 06:00 to 07:59
      Thu 14 Jan 18:00 to 18:32
      Fri 15 Jan 06:00 to 07:59

    Suggested start: Mon 11 Jan 06:30
      Be there for line 4, from 1010°C to its end: Mon 11 Jan 19:07 to 19:58
      The program ends by Mon 11 Jan 19:58.

    """

  expect_report(schedule, studio, stdout, from: monday_morning)
}

test "the last minutes of a step begin at its soonest, and end at its latest" with scenarios {
  schedule = """
    rate=200,target=420
    rate=200,target=1220,hold=10,protected,attended=600+last 40m
    """

  studio = StudioFile {
    records: [Record { from: 20, to: 1120, rate: 200 }, Record { from: 1120, to: 1220, rate: 50 }],
  }

  stdout = """
    Key in 2 steps:
    Step  Rate °C/h  Target °C  Hold h:mm  Written on
       1        200        420       0:00  line 1
       2        200       1220       0:10  line 2, protected

    Compared with past firings:
      Step 2 asks for 200°C/h. From 1120 to 1220°C the kiln has been as slow as 50°C/h.
    The program runs for 6:10, or up to 7:40 if the kiln falls behind.

    Start times that suit your free hours:
      Sat 16 Jan 07:00 to 10:20
      Sun 17 Jan 07:00 to 10:20

    Suggested start: Sat 16 Jan 07:30
      Be there for line 2, at 600°C: Sat 16 Jan 10:24
      Be there for line 2, during its last 0:40: Sat 16 Jan 13:00 to 15:10
      The program ends by Sat 16 Jan 15:10.

    """

  expect_report(schedule, studio, stdout, from: monday_morning)
}

test "a merged step's parts are timed at the merged rate, and listed as written" with scenarios {
  schedule = """
    rate=140,target=440
    rate=160,target=920,hold=20,attended=hold+540-600
    rate=100,target=820,attended=last 2h
    """

  studio = StudioFile { steps: 2, records: [Record { from: 20, to: 1000, rate: 200 }] }
  stdout = """
    Key in 2 steps:
    Step  Rate °C/h  Target °C  Hold h:mm  Written on
       1        150        920       0:20  lines 1-2, merged from rates 140, 160
       2        100        820       0:00  line 3

    Compared with past firings:
      Step 2 asks for 100°C/h. From 920 to 820°C the kiln has no record, and may be slower.
    The program runs for 7:20.

    Start times that suit your free hours:
      Sat 16 Jan 07:00 to 10:40
      Sun 17 Jan 07:00 to 10:40

    Suggested start: Sat 16 Jan 07:30
      Be there for line 2, during its hold: Sat 16 Jan 13:30 to 13:50
      Be there for line 2, from 540 to 600°C: Sat 16 Jan 10:58 to 11:22
      Be there for line 3, during its last 2:00: Sat 16 Jan 13:50 to 14:50
      The program ends by Sat 16 Jan 14:50.

    """

  expect_report(schedule, studio, stdout, from: monday_morning)
}

test "a cooling step's parts allow for guesses, and its end is a moment" with scenarios {
  schedule = """
    rate=400,target=1268,hold=30
    rate=600,target=1468,hold=10,attended=1418-1468
    rate=max,target=968,hold=60,protected,attended=1168F - 1068°F + end
    """

  studio = StudioFile {
    scale: "F",
    max_temp: 2350,
    max_rate: 600,
    records: [Record { from: 68, to: 1500, rate: 600 }, Record { from: 1468, to: 1268, rate: 300 }],
  }

  stdout = """
    Key in 3 steps:
    Step  Rate °F/h  Target °F  Hold h:mm  Written on
       1        400       1268       0:30  line 1
       2        600       1468       0:10  line 2
       3        600        968       1:00  line 3, protected

    Compared with past firings:
      Step 3 asks for 600°F/h. From 1468 to 1268°F the kiln has been as slow as 300°F/h.
      Step 3 asks for 600°F/h. From 1268 to 968°F the kiln has no record, so the times allow for 300°F/h.
    The program runs for 5:50, or up to 6:40 if the kiln falls behind.

    Start times that suit your free hours:
      Sat 16 Jan 07:00 to 11:19
      Sun 17 Jan 07:00 to 11:19

    Suggested start: Sat 16 Jan 07:30
      Be there for line 2, from 1418 to 1468°F: Sat 16 Jan 11:15 to 11:20
      Be there for line 3, from 1168 to 1068°F: Sat 16 Jan 12:00 to 12:50
      Be there for line 3, at its end: Sat 16 Jan 13:20 to 14:10
      The program ends by Sat 16 Jan 14:10.

    """

  expect_report(schedule, studio, stdout, from: monday_morning)
}

test "if no start will do, the parts are named in the reason" with scenarios {
  schedule = "rate=100,target=1220,attended=620+1120-1220"
  studio = StudioFile {
    records: [Record { from: 20, to: 1120, rate: 100 }, Record { from: 1120, to: 1220, rate: 50 }],
  }

  stdout = """
    Key in 1 step:
    Step  Rate °C/h  Target °C  Hold h:mm  Written on
       1        100       1220       0:00  line 1

    Compared with past firings:
      Step 1 asks for 100°C/h. From 1120 to 1220°C the kiln has been as slow as 50°C/h.
    The program runs for 12:00, or up to 13:00 if the kiln falls behind.

    """

  stderr = """
    kilnfit: no start time within 3 weeks suits your free hours. You would have to be there:
      to press start, since the controller has no delay_timer
      from 6:00 to 6:00 after the start, for line 1, at 620°C
      from 11:00 to 13:00 after the start, for line 1, from 1120 to 1220°C

    """

  with_files(schedule, studio, () => {
    expect fit("--from {monday_morning}") == CommandResult { exit_code: 3, stdout, stderr }
  })
}

test "a mistake in a part is reported as a bad value, and gets no numbers" with scenarios {
  (schedule, mistake) = each(
    (
      "rate=100,target=600\nrate=150,target=1220,hold=10,attended=500",
      "attended=500 names 500°C, which this step doesn't pass (it runs from 600 to 1220°C)",
    ),
    (
      "rate=200,target=820,hold=10\nrate=100,target=520,attended=600-700",
      "attended=600-700 has a range in the wrong order (the kiln passes 700 before 600°C)",
    ),
    ("rate=100,target=600\nattended=,rate=100,target=700", "attended= has an empty part"),
  )

  with_files(schedule, StudioFile {}, () => {
    expect fit() == CommandResult { exit_code: 2, stderr: "kilnfit: glaze:2: {mistake}\n" }
  })
}
