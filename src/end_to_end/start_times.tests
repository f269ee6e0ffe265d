// The start times that are offered, in ordinary weeks and when the clocks change.
import server/scenarios
import /src/history { Record }
import /src/main { expect_report, fit, monday_morning, paragraph, small_studio, with_files }
import /src/studio_files { StudioFile }

const weekend_studio = StudioFile {
  max_temp: 1260,
  steps: 8,
  records: [Record { from: 920, to: 1020, rate: 50 }],
  free: ["days=fri,from=18:00,to=23:00", "days=sat-sun,from=8:00,to=12:00"],
}

// The peak step begins after nine hours, and ends after 10:30 to 11:30.
const overnight = "rate=100,target=920\nrate=100,target=1020,hold=30,attended"

test "if no start will do, the numbers are printed with the reason" with scenarios {
  reason = """
    kilnfit: no start time within 3 weeks suits your free hours. You would have to be there:
      to press start, since the controller has no delay_timer
      from 9:00 to 11:30 after the start, for line 2

    """

  with_files(overnight, weekend_studio, () => {
    run = fit("--from 2027-01-07T12:00")
    expect run.exit_code == 3 and run.stderr == reason
    expect run.stdout.starts_with("Key in 2 steps") and not run.stdout.contains("Start")
  })
}

test "without a delay timer, the start is in her free hours too" with scenarios {
  free = weekend_studio.free + ["days=fri,from=23:00,to=23:20"]
  with_files(overnight, StudioFile { ..weekend_studio, free }, () => {
    expect paragraph(:start_times, "--from 2027-01-07T12:00").lines()[1..]
      == ["  Fri 8 Jan 23:00 to 23:19"]
  })
}

test "the start times are listed, and one is laid out" with scenarios {
  suggested = """
    Suggested start: Fri 8 Jan 09:30
      Be there for line 2: Fri 8 Jan 18:30 to 21:00
      The program ends by Fri 8 Jan 21:00.
    """

  listed = """
    Start times that suit your free hours:
      Fri 8 Jan 09:00 to 11:30
      Fri 8 Jan 23:00 to Sat 9 Jan 00:30
      Sat 9 Jan 23:00 to Sun 10 Jan 00:30
    """

  with_files(overnight, StudioFile { ..weekend_studio, has_delay_timer: true }, () => {
    expect paragraph(:start_times, "--from 2027-01-07T12:00") == listed
    expect paragraph(:suggestion, "--from 2027-01-07T12:00") == suggested
  })
}

test "a stage that exactly fills her free time is offered, whatever the rates" with scenarios {
  studio = StudioFile {
    max_temp: 1260,
    steps: 8,
    has_delay_timer: true,
    free: ["days=sat,from=9:00,to=10:00"],
  }

  // The first two steps take 4/7 and 3/7 of an hour.
  schedule = "rate=140,target=100\nrate=140,target=160\nrate=140,target=300,attended"
  with_files(schedule, studio, () => {
    expect paragraph(:start_times, "--from 2027-01-07T12:00").lines()[1..] == ["  Sat 9 Jan 08:00"]
    expect paragraph(:suggestion, "--from 2027-01-07T12:00").lines()[1]
      == "  Be there for line 3: Sat 9 Jan 09:00 to 10:00"
  })
}

test "an attended moment isn't put just after her free time" with scenarios {
  schedule = "rate=100,target=120\nrate=100,target=120,attended\nrate=100,target=500"
  with_files(schedule, StudioFile { ..weekend_studio, has_delay_timer: true }, () => {
    expect paragraph(:start_times, "--from 2027-01-07T12:00").lines()[1]
      == "  Fri 8 Jan 17:00 to 21:59"
  })
}

test "an attended moment's latest time has to be in her free hours too" with scenarios {
  schedule = """
    rate=200,target=620
    rate=200,target=620,attended
    """

  studio = StudioFile { records: [Record { from: 20, to: 620, rate: 150 }] }
  stdout = """
    Key in 2 steps:
    Step  Rate °C/h  Target °C  Hold h:mm  Written on
       1        200        620       0:00  line 1
       2        200        620       0:00  line 2

    Compared with past firings:
      Step 1 asks for 200°C/h. From 20 to 620°C the kiln has been as slow as 150°C/h.
    The program runs for 3:00, or up to 4:00 if the kiln falls behind.

    Start times that suit your free hours:
      Sat 16 Jan 07:00 to 13:59
      Sun 17 Jan 07:00 to 13:59

    Suggested start: Sat 16 Jan 07:30
      Be there for line 2: Sat 16 Jan 10:30 to 11:30
      The program ends by Sat 16 Jan 11:30.

    """

  expect_report(schedule, studio, stdout, from: monday_morning)
}

test "a firing that runs while the clocks change is started earlier or later" with scenarios {
  with_files(overnight, StudioFile { ..weekend_studio, has_delay_timer: true }, () => {
    expect paragraph(:start_times, "--from 2027-03-27T12:00").lines()[1]
      == "  Sat 27 Mar 22:00 to 23:30"
    expect paragraph(:start_times, "--from 2027-10-30T12:00").lines()[1]
      == "  Sun 31 Oct 00:00 to 01:30 BST"
    expect fit("--from 9999-12-30T12:00").stderr
      == "kilnfit: the firing could run past the year 9999\n"
  })
}

test "a clock change doesn't leave her with no start, if the next weekend would do" with scenarios {
  (target, hours, from, expected) = each(
    // Next Saturday's 09:00 is 168 and a half hours away.
    (120, "from=9:00,to=10:10", "2027-10-30T09:30", "  Sat 6 Nov 09:00 to 09:10"),
    // This Saturday's night is an hour too short.
    (770, "from=22:00,to=6:00", "2027-03-25T09:30", "  Sat 3 Apr 22:00 to 22:30"),
  )

  studio = StudioFile { max_temp: 1260, steps: 8, free: ["days=sat,{hours}"] }
  with_files("rate=100,target={target},attended", studio, () => {
    expect paragraph(:start_times, "--from {from}").lines()[1..] == [expected]
  })
}

test "the week begins now, or at --from, even one that the clocks skip or repeat" with scenarios {
  with_files("rate=100,target=600", small_studio, () => {
    expect paragraph(:start_times, "--from 2027-03-28T01:30").lines()[1]
      == "  Sun 28 Mar 02:30 to Sun 4 Apr 02:29"
    expect paragraph(:start_times, "--from 2027-10-31T01:30").lines()[1]
      == "  Sun 31 Oct 01:30 BST to Sun 7 Nov 00:29"

    // The simulated clock starts just after 09:00.
    expect paragraph(:start_times).lines()[1] == "  Mon 1 Mar 09:01 to Mon 8 Mar 09:00"
  })
}
