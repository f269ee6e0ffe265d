// Runs the real main on a simulated machine. The tests that use this are in end_to_end/, by topic.
import server/scenarios { CommandResult, run_command, start_command }
import ./history { Record }
import ./samples { london_rules }
import ./studio_files { StudioFile, always_free }

// Only its limits ever get in the way, since the kiln keeps up and she's always free.
pub const small_studio = StudioFile {
  max_temp: 1260,
  max_cooling: 150,
  steps: 3,
  max_hold: "99:59",
  records: [Record { from: 20, to: 1260, rate: 300 }, Record { from: 1260, to: 20, rate: 150 }],
  free: always_free,
}

// The studio is a StudioFile, or its text if the test is about how that's spelled.
pub fn with_files(schedule: Str, studio: any Shown, scene: fn()) {
  scenarios.run(
    main,
    autostart: false,
    settings: ["TZ={london_rules}"],
    files: [("glaze", schedule), ("studio", "{studio}")],
    scene,
  )
}

pub fn fit(options: Str = "") -> CommandResult { run_command("glaze --studio studio {options}") }

// The report's paragraphs, in the order that they're printed.
pub type Paragraph = numbers | warnings_and_length | start_times | suggestion

pub fn paragraph_of(run: CommandResult, which: Paragraph) -> Text {
  run.stdout.split_text("\n\n").list()[Int(which)]
}

// Returns one of them, from a run that has to succeed.
pub fn paragraph(which: Paragraph, options: Str = "") -> Text {
  run = fit(options)
  expect run.exit_code == 0 and run.stderr == ""
  paragraph_of(run, which).trim_end()
}

pub const friday_noon = "2027-01-08T12:00"
pub const monday_morning = "2027-01-11T05:00"

pub fn expect_report(
  schedule: Str,
  studio: any Shown,
  stdout: Str,
  from: Str = friday_noon,
  tolerance: Int? = none,
) {
  option = if tolerance is some(percent) { "--tolerance {percent}" } else { "" }
  with_files(schedule, studio, () => {
    expect fit("--from {from} {option}") == CommandResult { exit_code: 0, stdout }
  })
}

pub fn refused(reason: Str) -> CommandResult {
  CommandResult { exit_code: 1, stderr: "kilnfit: the schedule is refused: {reason}\n" }
}

const weekend_studio = StudioFile {
  max_temp: 1260,
  steps: 8,
  records: [Record { from: 920, to: 1020, rate: 50 }],
  free: ["days=fri,from=18:00,to=23:00", "days=sat-sun,from=8:00,to=12:00"],
}

// The peak step begins after nine hours, and ends after 10:30 to 11:30.
const overnight = "rate=100,target=920\nrate=100,target=1020,hold=30,attended"

test "if no start will do, the numbers are printed with the reason" with scenarios {
  reason = """
    kilnfit: no start time within 3 weeks suits your free hours. You would have to be there:
      to press start, since the controller has no delay_timer
      from 9:00 to 11:30 after the start, for line 2

    """

  with_files(overnight, weekend_studio, () => {
    run = fit("--from 2027-01-07T12:00")
    expect run.exit_code == 3 and run.stderr == reason
    expect run.stdout.starts_with("Key in 2 steps") and not run.stdout.contains("Start")
  })
}

test "without a delay timer, the start is in her free hours too" with scenarios {
  free = weekend_studio.free + ["days=fri,from=23:00,to=23:20"]
  with_files(overnight, StudioFile { ..weekend_studio, free }, () => {
    expect paragraph(:start_times, "--from 2027-01-07T12:00").lines()[1..]
      == ["  Fri 8 Jan 23:00 to 23:19"]
  })
}

test "the start times are listed, and one is laid out" with scenarios {
  suggested = """
    Suggested start: Fri 8 Jan 09:30
      Be there for line 2: Fri 8 Jan 18:30 to 21:00
      The program ends by Fri 8 Jan 21:00.
    """

  listed = """
    Start times that suit your free hours:
      Fri 8 Jan 09:00 to 11:30
      Fri 8 Jan 23:00 to Sat 9 Jan 00:30
      Sat 9 Jan 23:00 to Sun 10 Jan 00:30
    """

  with_files(overnight, StudioFile { ..weekend_studio, has_delay_timer: true }, () => {
    expect paragraph(:start_times, "--from 2027-01-07T12:00") == listed
    expect paragraph(:suggestion, "--from 2027-01-07T12:00") == suggested
  })
}

test "a stage that exactly fills her free time is offered, whatever the rates" with scenarios {
  studio = StudioFile {
    max_temp: 1260,
    steps: 8,
    has_delay_timer: true,
    free: ["days=sat,from=9:00,to=10:00"],
  }

  // The first two steps take 4/7 and 3/7 of an hour.
  schedule = "rate=140,target=100\nrate=140,target=160\nrate=140,target=300,attended"
  with_files(schedule, studio, () => {
    expect paragraph(:start_times, "--from 2027-01-07T12:00").lines()[1..] == ["  Sat 9 Jan 08:00"]
    expect paragraph(:suggestion, "--from 2027-01-07T12:00").lines()[1]
      == "  Be there for line 3: Sat 9 Jan 09:00 to 10:00"
  })
}

test "an attended moment isn't put just after her free time" with scenarios {
  schedule = "rate=100,target=120\nrate=100,target=120,attended\nrate=100,target=500"
  with_files(schedule, StudioFile { ..weekend_studio, has_delay_timer: true }, () => {
    expect paragraph(:start_times, "--from 2027-01-07T12:00").lines()[1]
      == "  Fri 8 Jan 17:00 to 21:59"
  })
}

test "an attended moment's latest time has to be in her free hours too" with scenarios {
  schedule = """
    rate=200,target=620
    rate=200,target=620,attended
    """

  studio = StudioFile { records: [Record { from: 20, to: 620, rate: 150 }] }
  stdout = """
    Key in 2 steps:
    Step  Rate °C/h  Target °C  Hold h:mm  Written on
       1        200        620       0:00  line 1
       2        200        620       0:00  line 2

    Compared with past firings:
      Step 1 asks for 200°C/h. From 20 to 620°C the kiln has been as slow as 150°C/h.
    The program runs for 3:00, or up to 4:00 if the kiln falls behind.

    Start times that suit your free hours:
      Sat 16 Jan 07:00 to 13:59
      Sun 17 Jan 07:00 to 13:59

    Suggested start: Sat 16 Jan 07:30
      Be there for line 2: Sat 16 Jan 10:30 to 11:30
      The program ends by Sat 16 Jan 11:30.

    """

  expect_report(schedule, studio, stdout, from: monday_morning)
}

test "attending just the end of a long ramp gets her a start on a working day" with scenarios {
  schedule = """
    rate=80,target=120,hold=60
    rate=110,target=540
    rate=55,target=600,protected
    rate=75,target=1060,hold=10,protected,attended=1010-end
    """

  studio = StudioFile {
    steps: 4,
    records: [Record { from: 20, to: 1100, rate: 160 }],
    free: ["days=mon-fri,from=6:00,to=8:00", "days=mon-fri,from=18:00,to=23:00"],
  }

  stdout = """
    Key in 4 steps:
    Step  Rate °C/h  Target °C  Hold h:mm  Written on
       1         80        120       1:00  line 1
       2        110        540       0:00  line 2
       3         55        600       0:00  line 3, protected
       4         75       1060       0:10  line 4, protected

    The kiln has managed all of these rates before.
    The program runs for 13:28.

    Start times that suit your free hours:
      Mon 11 Jan 06:00 to 07:59
      Mon 11 Jan 18:00 to 18:32
      Tue 12 Jan 06:00 to 07:59
      Tue 12 Jan 18:00 to 18:32
      Wed 13 Jan 06:00 to 07:59
      Wed 13 Jan 18:00 to 18:32
      Thu 14 Jan 06:00 to 07:59
      Thu 14 Jan 18:00 to 18:32
      Fri 15 Jan 06:00 to 07:59

    Suggested start: Mon 11 Jan 06:30
      Be there for line 4, from 1010°C to its end: Mon 11 Jan 19:07 to 19:58
      The program ends by Mon 11 Jan 19:58.

    """

  expect_report(schedule, studio, stdout, from: monday_morning)
}

test "the last minutes of a step begin at its soonest, and end at its latest" with scenarios {
  schedule = """
    rate=200,target=420
    rate=200,target=1220,hold=10,protected,attended=600+last 40m
    """

  studio = StudioFile {
    records: [Record { from: 20, to: 1120, rate: 200 }, Record { from: 1120, to: 1220, rate: 50 }],
  }

  stdout = """
    Key in 2 steps:
    Step  Rate °C/h  Target °C  Hold h:mm  Written on
       1        200        420       0:00  line 1
       2        200       1220       0:10  line 2, protected

    Compared with past firings:
      Step 2 asks for 200°C/h. From 1120 to 1220°C the kiln has been as slow as 50°C/h.
    The program runs for 6:10, or up to 7:40 if the kiln falls behind.

    Start times that suit your free hours:
      Sat 16 Jan 07:00 to 10:20
      Sun 17 Jan 07:00 to 10:20

    Suggested start: Sat 16 Jan 07:30
      Be there for line 2, at 600°C: Sat 16 Jan 10:24
      Be there for line 2, during its last 0:40: Sat 16 Jan 13:00 to 15:10
      The program ends by Sat 16 Jan 15:10.

    """

  expect_report(schedule, studio, stdout, from: monday_morning)
}

test "a merged step's parts are timed at the merged rate, and listed as written" with scenarios {
  schedule = """
    rate=140,target=440
    rate=160,target=920,hold=20,attended=hold+540-600
    rate=100,target=820,attended=last 2h
    """

  studio = StudioFile { steps: 2, records: [Record { from: 20, to: 1000, rate: 200 }] }
  stdout = """
    Key in 2 steps:
    Step  Rate °C/h  Target °C  Hold h:mm  Written on
       1        150        920       0:20  lines 1-2, merged from rates 140, 160
       2        100        820       0:00  line 3

    Compared with past firings:
      Step 2 asks for 100°C/h. From 920 to 820°C the kiln has no record, and may be slower.
    The program runs for 7:20.

    Start times that suit your free hours:
      Sat 16 Jan 07:00 to 10:40
      Sun 17 Jan 07:00 to 10:40

    Suggested start: Sat 16 Jan 07:30
      Be there for line 2, during its hold: Sat 16 Jan 13:30 to 13:50
      Be there for line 2, from 540 to 600°C: Sat 16 Jan 10:58 to 11:22
      Be there for line 3, during its last 2:00: Sat 16 Jan 13:50 to 14:50
      The program ends by Sat 16 Jan 14:50.

    """

  expect_report(schedule, studio, stdout, from: monday_morning)
}

test "a cooling step's parts allow for guesses, and its end is a moment" with scenarios {
  schedule = """
    rate=400,target=1268,hold=30
    rate=600,target=1468,hold=10,attended=1418-1468
    rate=max,target=968,hold=60,protected,attended=1168F - 1068°F + end
    """

  studio = StudioFile {
    scale: "F",
    max_temp: 2350,
    max_rate: 600,
    records: [Record { from: 68, to: 1500, rate: 600 }, Record { from: 1468, to: 1268, rate: 300 }],
  }

  stdout = """
    Key in 3 steps:
    Step  Rate °F/h  Target °F  Hold h:mm  Written on
       1        400       1268       0:30  line 1
       2        600       1468       0:10  line 2
       3        600        968       1:00  line 3, protected

    Compared with past firings:
      Step 3 asks for 600°F/h. From 1468 to 1268°F the kiln has been as slow as 300°F/h.
      Step 3 asks for 600°F/h. From 1268 to 968°F the kiln has no record, so the times allow for 300°F/h.
    The program runs for 5:50, or up to 6:40 if the kiln falls behind.

    Start times that suit your free hours:
      Sat 16 Jan 07:00 to 11:19
      Sun 17 Jan 07:00 to 11:19

    Suggested start: Sat 16 Jan 07:30
      Be there for line 2, from 1418 to 1468°F: Sat 16 Jan 11:15 to 11:20
      Be there for line 3, from 1168 to 1068°F: Sat 16 Jan 12:00 to 12:50
      Be there for line 3, at its end: Sat 16 Jan 13:20 to 14:10
      The program ends by Sat 16 Jan 14:10.

    """

  expect_report(schedule, studio, stdout, from: monday_morning)
}

test "if no start will do, the parts are named in the reason" with scenarios {
  schedule = "rate=100,target=1220,attended=620+1120-1220"
  studio = StudioFile {
    records: [Record { from: 20, to: 1120, rate: 100 }, Record { from: 1120, to: 1220, rate: 50 }],
  }

  stdout = """
    Key in 1 step:
    Step  Rate °C/h  Target °C  Hold h:mm  Written on
       1        100       1220       0:00  line 1

    Compared with past firings:
      Step 1 asks for 100°C/h. From 1120 to 1220°C the kiln has been as slow as 50°C/h.
    The program runs for 12:00, or up to 13:00 if the kiln falls behind.

    """

  stderr = """
    kilnfit: no start time within 3 weeks suits your free hours. You would have to be there:
      to press start, since the controller has no delay_timer
      from 6:00 to 6:00 after the start, for line 1, at 620°C
      from 11:00 to 13:00 after the start, for line 1, from 1120 to 1220°C

    """

  with_files(schedule, studio, () => {
    expect fit("--from {monday_morning}") == CommandResult { exit_code: 3, stdout, stderr }
  })
}

test "a mistake in a part is reported as a bad value, and gets no numbers" with scenarios {
  (schedule, mistake) = each(
    (
      "rate=100,target=600\nrate=150,target=1220,hold=10,attended=500",
      "attended=500 names 500°C, which this step doesn't pass (it runs from 600 to 1220°C)",
    ),
    (
      "rate=200,target=820,hold=10\nrate=100,target=520,attended=600-700",
      "attended=600-700 has a range in the wrong order (the kiln passes 700 before 600°C)",
    ),
    ("rate=100,target=600\nattended=,rate=100,target=700", "attended= has an empty part"),
  )

  with_files(schedule, StudioFile {}, () => {
    expect fit() == CommandResult { exit_code: 2, stderr: "kilnfit: glaze:2: {mistake}\n" }
  })
}

test "a firing that runs while the clocks change is started earlier or later" with scenarios {
  with_files(overnight, StudioFile { ..weekend_studio, has_delay_timer: true }, () => {
    expect paragraph(:start_times, "--from 2027-03-27T12:00").lines()[1]
      == "  Sat 27 Mar 22:00 to 23:30"
    expect paragraph(:start_times, "--from 2027-10-30T12:00").lines()[1]
      == "  Sun 31 Oct 00:00 to 01:30 BST"
    expect fit("--from 9999-12-30T12:00").stderr
      == "kilnfit: the firing could run past the year 9999\n"
  })
}

test "a clock change doesn't leave her with no start, if the next weekend would do" with scenarios {
  (target, hours, from, expected) = each(
    // Next Saturday's 09:00 is 168 and a half hours away.
    (120, "from=9:00,to=10:10", "2027-10-30T09:30", "  Sat 6 Nov 09:00 to 09:10"),
    // This Saturday's night is an hour too short.
    (770, "from=22:00,to=6:00", "2027-03-25T09:30", "  Sat 3 Apr 22:00 to 22:30"),
  )

  studio = StudioFile { max_temp: 1260, steps: 8, free: ["days=sat,{hours}"] }
  with_files("rate=100,target={target},attended", studio, () => {
    expect paragraph(:start_times, "--from {from}").lines()[1..] == [expected]
  })
}

test "the week begins now, or at --from, even one that the clocks skip or repeat" with scenarios {
  with_files("rate=100,target=600", small_studio, () => {
    expect paragraph(:start_times, "--from 2027-03-28T01:30").lines()[1]
      == "  Sun 28 Mar 02:30 to Sun 4 Apr 02:29"
    expect paragraph(:start_times, "--from 2027-10-31T01:30").lines()[1]
      == "  Sun 31 Oct 01:30 BST to Sun 7 Nov 00:29"

    // The simulated clock starts just after 09:00.
    expect paragraph(:start_times).lines()[1] == "  Mon 1 Mar 09:01 to Mon 8 Mar 09:00"
  })
}

test "bad input is reported with its file and line" with scenarios {
  with_files("rate=100,target=600\nrate=100,target=2200F", small_studio, () => {
    stray = "target=2200F has a stray unit (write C, which is the kiln's scale, or no unit)"
    expect fit() == CommandResult { exit_code: 2, stderr: "kilnfit: glaze:2: {stray}\n" }
    expect run_command("bisque --studio studio")
      == CommandResult { exit_code: 2, stderr: "kilnfit: bisque: no such file or folder\n" }
    expect run_command("glaze").exit_code == 2
  })
}

test "a record above the kiln's limit is refused, and not believed" with scenarios {
  schedule = "rate=200,target=1222,attended=end"
  studio = StudioFile {
    max_temp: 1260,
    records: [Record { from: 68, to: 2012, rate: 400 }, Record { from: 2012, to: 2232, rate: 90 }],
  }

  with_files(schedule, studio, () => {
    stderr = "kilnfit: studio:3: to=2012 is above the kiln's limit of 1260°C\n"
    expect fit() == CommandResult { exit_code: 2, stderr }
  })
}

test "nine to five is refused, and not taken to run all night" with scenarios {
  schedule = "rate=60,target=1100,attended=end"
  studio = StudioFile { max_temp: 1260, free: ["days=sat,from=9:00,to=5:00"] }
  with_files(schedule, studio, () => {
    problem = "to is earlier than from, and both could be on a 12-hour clock"
    advice = "use the 24-hour clock, or two lines if you do mean overnight"
    stderr = "kilnfit: studio:3: {problem} ({advice})\n"
    expect fit() == CommandResult { exit_code: 2, stderr }
  })
}

test "other hours may pass midnight, and a record may reach the limit or pass max_rate"
    with scenarios {
  schedule = "rate=200,target=1220,attended=620-end"
  studio = StudioFile {
    max_temp: 1260,
    records: [Record { from: 20, to: 1120, rate: 400 }, Record { from: 1120, to: 1260, rate: 50 }],
    free: [
      "days=tue,from=13:00,to=1:00",
      "days=thu,from=9:00,to=0:30",
      "days=sat,from=9:00,to=24:00",
      "days=sun,from=0:00,to=5:00",
    ],
  }

  stdout = """
    Key in 1 step:
    Step  Rate °C/h  Target °C  Hold h:mm  Written on
       1        200       1220       0:00  line 1

    Compared with past firings:
      Step 1 asks for 200°C/h. From 1120 to 1220°C the kiln has been as slow as 50°C/h.
    The program runs for 6:00, or up to 7:30 if the kiln falls behind.

    Start times that suit your free hours:
      Tue 12 Jan 13:00 to 17:30
      Thu 14 Jan 09:00 to 17:00
      Sat 16 Jan 09:00 to 21:30

    Suggested start: Tue 12 Jan 13:30
      Be there for line 1, from 620°C to its end: Tue 12 Jan 16:30 to 21:00
      The program ends by Tue 12 Jan 21:00.

    """

  expect_report(schedule, studio, stdout, from: monday_morning)
}

test "blanks after a key are ignored, in both files" with scenarios {
  schedule = """
    rate = 100 , target=620
    rate = 60 , target=1220 , hold=10 , protected , attended\t= end
    """

  studio = """
    kiln scale=C , max_temp=1260 , max_rate = 300
    controller delay_timer , steps=6
    managed from=20 , to=1260 , rate = 100
    free days=sat-sun , from=7:00 , to=18:00
    """

  stdout = """
    Key in 2 steps:
    Step  Rate °C/h  Target °C  Hold h:mm  Written on
       1        100        620       0:00  line 1
       2         60       1220       0:10  line 2, protected

    The kiln has managed all of these rates before.
    The program runs for 16:10.

    Start times that suit your free hours:
      Fri 15 Jan 14:50 to Sat 16 Jan 01:49
      Sat 16 Jan 14:50 to Sun 17 Jan 01:49

    Suggested start: Fri 15 Jan 15:20
      Be there for line 2, at its end: Sat 16 Jan 07:30
      The program ends by Sat 16 Jan 07:30.

    """

  expect_report(schedule, studio, stdout, from: monday_morning)
}

table Blanks | text: Str {
  no_blank   | ""
  space      | " "
  tab        | "\t"
  several    | " \t  "
}

type SomeBlanks = List<Blanks> where 1 <= it.size <= 9

// Puts each of the blanks in turn where the file has a `~`.
fn with_blanks(file: Str, blanks: [Blanks]) -> Text {
  var text = ""
  for at, piece in file.split('~').list() {
    if at > 0 { text.add(blanks[at % blanks.size].text) }
    text.add(piece)
  }

  text
}

test "blanks around a key never change the answer" (blanks: SomeBlanks) with scenarios {
  studio = """
    kiln ~scale~=C,~max_temp~=1260,~max_rate~=300,~max_cooling~=150,~room~=15
    controller ~steps~=2,~delay_timer~,~max_hold~=2h,~rate_step~=10
    managed ~from~=20,~to~=1260,~rate~=90
    free ~days~=sat-sun,~from~=7:00,~to~=18:00
    """

  (last_step, exit_code) = each(
    ("~protected~,~rate~=60,~target~=700,~attended~,~hold~=10", 0),
    ("~rate~=60,~target~=700,~attended~=end,~protected~# the peak", 0),
    ("~rate~=55,~target~=700,~protected~,~", 1),
    ("~rate~=60,~target~=700,~protect~,~attended~", 2),
    ("~rate~=60,~tar get~=700", 2),
    ("~rate~=60,~target~=700,~protected\tattended~", 2),
    ("~rate~=60,~target~=700,~rate~=60", 2),
    ("~rate~=60,~target~=700,~protected~=no", 2),
    ("~rate~,~target~=700", 2),
    ("~rate~=60,~,~target~=700", 2),
  )

  schedule = "~rate~=104,~target~=600\n{last_step}"
  with_files(schedule.replace("~", ""), studio.replace("~", ""), () => {
    without = fit("--from {monday_morning}")
    expect without.exit_code == exit_code
    scenarios.write_file("glaze", with_blanks(schedule, blanks))
    scenarios.write_file("studio", with_blanks(studio, blanks))
    expect fit("--from {monday_morning}") == without
  })
}

test "a step that follows a comment after an unusual line break isn't dropped" with scenarios {
  with_files("rate=100,target=600 # dry\u{2028}rate=60,target=1222,protected", small_studio, () => {
    problem = "there's an unusual line break, U+2028 (use an ordinary one, or delete it)"
    expect fit() == CommandResult { exit_code: 2, stderr: "kilnfit: glaze:1: {problem}\n" }
  })
}

test "a reader that goes away ends the tool with 141" with scenarios {
  with_files("rate=100,target=600", small_studio, () => {
    process = start_command("glaze --studio studio")
    process.close_output()
    expect process.wait_for_exit(1m) == 141
  })
}
