// The warnings and the lengths that come of comparing a program with the kiln's records.
import server/scenarios
import /src/history { Record }
import /src/main { expect_report, fit, friday_noon, paragraph, small_studio, with_files }
import /src/studio_files { StudioFile }

test "rates are compared with what the kiln has managed" with scenarios {
  studio = StudioFile {
    scale: "F",
    max_temp: 2300,
    max_rate: 600,
    steps: 3,
    records: [Record { from: 68, to: 1800, rate: 400 }, Record { from: 1800, to: 2100, rate: 180 }],
    free: ["days=sat,from=9:00,to=17:00"],
  }

  expected = """
    Compared with past firings:
      Step 1 asks for 300°F/h. From 1800 to 2100°F the kiln has been as slow as 180°F/h.
      Step 1 asks for 300°F/h. From 2100 to 2232°F the kiln has no record, so the times allow for 180°F/h.
    The program runs for 7:13, or up to 8:11 if the kiln falls behind.
    """

  with_files("rate=300,target=2232", studio, () => {
    expect paragraph(:warnings_and_length) == expected
  })

  with_files("rate=180,target=2100", studio, () => {
    expect paragraph(:warnings_and_length)
      == "The kiln has managed all of these rates before.\nThe program runs for 11:18."
  })
}

test "a slow record counts, even if a faster one overlaps it" with scenarios {
  schedule = """
    rate=150,target=1070
    rate=150,target=1220,hold=10,attended
    """

  studio = StudioFile {
    records: [Record { from: 20, to: 1220, rate: 150 }, Record { from: 1120, to: 1220, rate: 50 }],
  }

  stdout = """
    Key in 2 steps:
    Step  Rate °C/h  Target °C  Hold h:mm  Written on
       1        150       1070       0:00  line 1
       2        150       1220       0:10  line 2

    Compared with past firings:
      Step 2 asks for 150°C/h. From 1120 to 1220°C the kiln has been as slow as 50°C/h.
    The program runs for 8:10, or up to 9:30 if the kiln falls behind.

    Start times that suit your free hours:
      Sat 9 Jan 07:00 to 08:30
      Sun 10 Jan 07:00 to 08:30

    Suggested start: Sat 9 Jan 07:30
      Be there for line 2: Sat 9 Jan 14:30 to 17:00
      The program ends by Sat 9 Jan 17:00.

    """

  expect_report(schedule, studio, stdout)
}

test "the kiln isn't taken to be fast again just past a slow record" with scenarios {
  schedule = """
    rate=200,target=1100
    rate=50,target=1200
    rate=max,target=1280,hold=10,attended
    """

  studio = StudioFile {
    records: [Record { from: 20, to: 1100, rate: 200 }, Record { from: 1100, to: 1200, rate: 50 }],
  }

  stdout = """
    Key in 3 steps:
    Step  Rate °C/h  Target °C  Hold h:mm  Written on
       1        200       1100       0:00  line 1
       2         50       1200       0:00  line 2
       3        300       1280       0:10  line 3

    Compared with past firings:
      Step 3 asks for 300°C/h. From 1200 to 1280°C the kiln has no record, so the times allow for 50°C/h.
    The program runs for 7:50, or up to 9:10 if the kiln falls behind.

    Start times that suit your free hours:
      Sat 9 Jan 07:00 to 08:50
      Sun 10 Jan 07:00 to 08:50

    Suggested start: Sat 9 Jan 07:30
      Be there for line 3: Sat 9 Jan 14:54 to 16:40
      The program ends by Sat 9 Jan 16:40.

    """

  expect_report(schedule, studio, stdout)
}

test "a guess comes from behind the ramp, even from outside the firing" with scenarios {
  schedule = """
    rate=200,target=820,hold=10
    rate=max,target=520,attended
    rate=60,target=400
    """

  studio = StudioFile {
    records: [Record { from: 420, to: 820, rate: 100 }, Record { from: 1200, to: 900, rate: 150 }],
    free: ["days=sat-sun,from=7:00,to=23:00"],
  }

  stdout = """
    Key in 3 steps:
    Step  Rate °C/h  Target °C  Hold h:mm  Written on
       1        200        820       0:10  line 1
       2        300        520       0:00  line 2
       3         60        400       0:00  line 3

    Compared with past firings:
      Step 1 asks for 200°C/h. From 20 to 420°C the kiln has no record, and may be slower.
      Step 1 asks for 200°C/h. From 420 to 820°C the kiln has been as slow as 100°C/h.
      Step 2 asks for 300°C/h. From 820 to 520°C the kiln has no record, so the times allow for 150°C/h.
      Step 3 asks for 60°C/h. From 520 to 400°C the kiln has no record, and may be slower.
    The program runs for 7:10, or up to 10:10 if the kiln falls behind.

    Start times that suit your free hours:
      Sat 9 Jan 07:00 to 14:50
      Sun 10 Jan 07:00 to 14:50

    Suggested start: Sat 9 Jan 07:30
      Be there for line 2: Sat 9 Jan 11:40 to 15:40
      The program ends by Sat 9 Jan 17:40.

    """

  expect_report(schedule, studio, stdout)
}

test "a guess comes from the nearest record, and not the slowest one" with scenarios {
  schedule = "rate=200,target=1020,attended"
  studio = StudioFile {
    records: [
      Record { from: 20, to: 120, rate: 50 },
      Record { from: 120, to: 420, rate: 250 },
      Record { from: 320, to: 420, rate: 100 },
      Record { from: 620, to: 820, rate: 250 },
    ],
  }

  stdout = """
    Key in 1 step:
    Step  Rate °C/h  Target °C  Hold h:mm  Written on
       1        200       1020       0:00  line 1

    Compared with past firings:
      Step 1 asks for 200°C/h. From 20 to 120°C the kiln has been as slow as 50°C/h.
      Step 1 asks for 200°C/h. From 320 to 420°C the kiln has been as slow as 100°C/h.
      Step 1 asks for 200°C/h. From 420 to 620°C the kiln has no record, so the times allow for 100°C/h.
      Step 1 asks for 200°C/h. From 820 to 1020°C the kiln has no record, and may be slower.
    The program runs for 5:00, or up to 8:00 if the kiln falls behind.

    Start times that suit your free hours:
      Sat 9 Jan 07:00 to 10:00
      Sun 10 Jan 07:00 to 10:00

    Suggested start: Sat 9 Jan 07:30
      Be there for line 1: Sat 9 Jan 07:30 to 15:30
      The program ends by Sat 9 Jan 15:30.

    """

  expect_report(schedule, studio, stdout)
}

test "a guess is compared with the merged rate" with scenarios {
  schedule = """
    rate=280,target=668
    rate=320,target=1268,attended
    rate=300,target=1468,hold=15
    """

  studio = StudioFile {
    scale: "F",
    max_temp: 2350,
    max_rate: 600,
    steps: 1,
    records: [Record { from: 68, to: 968, rate: 400 }, Record { from: 768, to: 968, rate: 200 }],
  }

  stdout = """
    Key in 1 step:
    Step  Rate °F/h  Target °F  Hold h:mm  Written on
       1        299       1468       0:15  lines 1-3, merged from rates 280, 320, 300

    Compared with past firings:
      Step 1 asks for 299°F/h. From 768 to 968°F the kiln has been as slow as 200°F/h.
      Step 1 asks for 299°F/h. From 968 to 1468°F the kiln has no record, so the times allow for 200°F/h.
    The program runs for 4:56, or up to 6:06 if the kiln falls behind.

    Start times that suit your free hours:
      Sat 9 Jan 07:00 to 13:09
      Sun 10 Jan 07:00 to 13:09

    Suggested start: Sat 9 Jan 07:30
      Be there for line 2: Sat 9 Jan 09:30 to 12:21
      The program ends by Sat 9 Jan 13:36.

    """

  expect_report(schedule, studio, stdout)
}

test "a guess can leave her with no start" with scenarios {
  schedule = """
    rate=200,target=1120
    rate=max,target=1280,attended
    """

  studio = StudioFile {
    records: [Record { from: 20, to: 1020, rate: 200 }, Record { from: 1020, to: 1120, rate: 40 }],
    free: ["days=sat-sun,from=9:00,to=18:00"],
  }

  stdout = """
    Key in 2 steps:
    Step  Rate °C/h  Target °C  Hold h:mm  Written on
       1        200       1120       0:00  line 1
       2        300       1280       0:00  line 2

    Compared with past firings:
      Step 1 asks for 200°C/h. From 1020 to 1120°C the kiln has been as slow as 40°C/h.
      Step 2 asks for 300°C/h. From 1120 to 1280°C the kiln has no record, so the times allow for 40°C/h.
    The program runs for 6:02, or up to 11:30 if the kiln falls behind.

    """

  with_files(schedule, studio, () => {
    run = fit("--from {friday_noon}")
    expect run.exit_code == 3 and run.stdout == stdout
    expect run.stderr.contains("no start time within 3 weeks suits your free hours")
  })
}

test "the length that's shown leads from the start to the end" with scenarios {
  schedule = "rate=180,target=120"
  studio = StudioFile { records: [Record { from: 20, to: 1100, rate: 200 }] }
  stdout = """
    Key in 1 step:
    Step  Rate °C/h  Target °C  Hold h:mm  Written on
       1        180        120       0:00  line 1

    The kiln has managed all of these rates before.
    The program runs for 0:34.

    Start times that suit your free hours:
      Sat 9 Jan 07:00 to 17:59
      Sun 10 Jan 07:00 to 17:59

    Suggested start: Sat 9 Jan 07:30
      The program ends by Sat 9 Jan 08:04.

    """

  expect_report(schedule, studio, stdout)
}

test "a firing that can't fall behind has one length, however near a whole minute" with scenarios {
  // These take 2:47 and half a microsecond.
  schedule = """
    rate=97,target=106
    rate=101,target=139
    rate=103,target=216
    rate=107,target=304
    """

  with_files(schedule, StudioFile { ..small_studio, steps: 4 }, () => {
    expect paragraph(:warnings_and_length).lines()[1] == "The program runs for 2:48."
  })
}
