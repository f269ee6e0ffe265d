// Fitting a schedule into the controller's steps and the kiln's limits.
import server/scenarios
import /src/main {
  expect_report, fit, monday_morning, paragraph, recorded_studio, refused, small_studio, with_files,
}
import /src/studio_files { StudioFile }

test "a schedule that fits is printed as it was written" with scenarios {
  expected = """
    Key in 3 steps:
    Step  Rate °C/h  Target °C  Hold h:mm  Written on
       1        300        600       0:00  line 1
       2        300       1260       1:30  line 2, protected
       3        150         20      99:59  line 3
    """

  schedule = """
    rate=300,target=600
    rate=300,target=1260,hold=90,protected
    rate=150,target=20,hold=99:59
    """

  with_files(schedule, small_studio, () => { expect paragraph(:numbers) == expected })
}

test "similar steps are merged to fit, within the tolerance" with scenarios {
  expected = """
    Key in 3 steps:
    Step  Rate °C/h  Target °C  Hold h:mm  Written on
       1        105       1070       0:00  lines 1-2, merged from rates 100, 110
       2        110       1200       0:00  line 3, protected
       3        150        900       0:30  lines 4-5, merged
    """

  schedule = """
    rate=100,target=520
    rate=110,target=1070
    rate=110,target=1200,protected
    rate=150,target=900,hold=10
    rate=150,target=900,hold=20
    """

  with_files(schedule, small_studio, () => {
    expect paragraph(:numbers) == expected
    expect fit("--tolerance 4").exit_code == 1
    expect fit("--tolerance 4").stderr.ends_with("It would fit with --tolerance 5.\n")
    expect paragraph(:numbers, "--tolerance 5") == expected
    expect fit("--tolerance 101").exit_code == 2
  })
}

test "the tolerance that's advised gets her a program" with scenarios {
  schedule = """
    rate=100,target=520
    rate=130,target=1040
    rate=60,target=1220,hold=10,protected,attended
    """

  studio = StudioFile { ..recorded_studio, steps: 2 }
  with_files(schedule, studio, () => {
    run = fit("--from {monday_morning} --tolerance 13")
    expect run.exit_code == 1 and run.stdout == ""
    expect run.stderr.ends_with("It would fit with --tolerance 14.\n")
  })

  stdout = """
    Key in 2 steps:
    Step  Rate °C/h  Target °C  Hold h:mm  Written on
       1        113       1040       0:00  lines 1-2, merged from rates 100, 130
       2         60       1220       0:10  line 3, protected

    The kiln has managed all of these rates before.
    The program runs for 12:12.

    Start times that suit your free hours:
      Fri 15 Jan 21:59 to Sat 16 Jan 05:48
      Sat 16 Jan 21:59 to Sun 17 Jan 05:48

    Suggested start: Fri 15 Jan 22:29
      Be there for line 3: Sat 16 Jan 07:30 to 10:41
      The program ends by Sat 16 Jan 10:41.

    """

  with_timer = StudioFile { ..studio, has_delay_timer: true }
  expect_report(schedule, with_timer, stdout, from: monday_morning, tolerance: 14)
}

test "holds aren't added together if they'd pass max_hold by a minute" with scenarios {
  schedule = """
    rate=200,target=820,hold=90
    rate=50,target=820,hold=30,attended=hold
    rate=100,target=520,hold=60
    """

  with_files(schedule, StudioFile { ..recorded_studio, steps: 2, max_hold: "119" }, () => {
    run = fit("--from {monday_morning}")
    expect run.exit_code == 1 and run.stdout == ""
    expect run.stderr.contains("together they hold for longer than the controller can")
  })
}

test "a step with no ramp and no hold doesn't stop a merge" with scenarios {
  schedule = """
    rate=100,target=300
    rate=100,target=300,hold=0
    rate=100,target=600
    rate=200,target=1000
    rate=60,target=1200,protected
    """

  with_files(schedule, small_studio, () => {
    expect paragraph(:numbers).lines()[2]
      == "   1        100        600       0:00  lines 1-3, merged from rates 100, 100"
  })
}

test "a step beyond a stated limit is refused" with scenarios {
  (step, reason) = each(
    ("rate=100,target=1261", "goes to 1261°C, and the kiln's limit is 1260°C"),
    ("rate=100,target=19", "goes to 19°C, which is below the room's 20°C"),
    ("rate=301,target=700", "heats at 301°C/h, and the kiln's limit is 300°C/h"),
    ("rate=400,target=600,hold=20", "has a rate of 400°C/h, and the kiln's limit is 300°C/h"),
    ("rate=151,target=500", "cools at 151°C/h, and the kiln's limit is 150°C/h"),
    ("rate=100,target=700,hold=100h", "holds for 100:00, and the controller's limit is 99:59"),
  )

  with_files("rate=100,target=600\n{step}", small_studio, () => {
    expect fit() == refused("line 2 {reason}")
  })
}

test "a peak one degree above the limit is refused, and not lowered" with scenarios {
  with_files("rate=150,target=1100\nrate=60,target=1261", recorded_studio, () => {
    expect fit() == refused("line 2 goes to 1261°C, and the kiln's limit is 1260°C")
  })
}

test "a schedule that can't be merged enough is refused, with each reason" with scenarios {
  schedule = """
    rate=100,target=200
    rate=105,target=300,hold=10
    rate=105,target=400
    rate=200,target=900
    rate=150,target=500,hold=60h
    rate=150,target=500,hold=60h
    rate=150,target=400,protected
    """

  reason = """
    merging within 10% still leaves 6 steps, and the controller holds 3
      line 3 can't join the step from line 1: the hold between them would be lost
      line 4 can't join the step from line 3: their rates are too far apart
      line 5 can't join the step from line 4: one heats and the other cools
      line 6 can't join the step from line 5: together they hold for longer than the controller can
      line 7 can't join the step from line 6: one of them is protected
    No tolerance would make it fit.
    """

  with_files(schedule, small_studio, () => { expect fit() == refused(reason) })
}
