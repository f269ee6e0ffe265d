// How the two files may be written, mistakes in them, and output that goes nowhere.
import server/scenarios { CommandResult, run_command, start_command }
import /src/history { Record }
import /src/main { expect_report, fit, monday_morning, recorded_studio, small_studio, with_files }
import /src/studio_files { StudioFile }

test "bad input is reported with its file and line" with scenarios {
  with_files("rate=100,target=600\nrate=100,target=2200F", small_studio, () => {
    stray = "target=2200F has a stray unit (write C, which is the kiln's scale, or no unit)"
    expect fit() == CommandResult { exit_code: 2, stderr: "kilnfit: glaze:2: {stray}\n" }
    expect run_command("bisque --studio studio")
      == CommandResult { exit_code: 2, stderr: "kilnfit: bisque: no such file or folder\n" }
    expect run_command("glaze").exit_code == 2
  })
}

test "an unknown key is named, and gets no numbers" with scenarios {
  with_files("rate=150,target=1100\nrate=60,target=1220,soak=10", recorded_studio, () => {
    run = fit()
    expect run.exit_code == 2 and run.stdout == ""
    expect run.stderr.contains(`glaze:2: unknown key "soak"`)
  })
}

test "a record above the kiln's limit is refused, and not believed" with scenarios {
  schedule = "rate=200,target=1222,attended=end"
  studio = StudioFile {
    max_temp: 1260,
    records: [Record { from: 68, to: 2012, rate: 400 }, Record { from: 2012, to: 2232, rate: 90 }],
  }

  with_files(schedule, studio, () => {
    stderr = "kilnfit: studio:3: to=2012 is above the kiln's limit of 1260°C\n"
    expect fit() == CommandResult { exit_code: 2, stderr }
  })
}

test "nine to five is refused, and not taken to run all night" with scenarios {
  schedule = "rate=60,target=1100,attended=end"
  studio = StudioFile { max_temp: 1260, free: ["days=sat,from=9:00,to=5:00"] }
  with_files(schedule, studio, () => {
    problem = "to is earlier than from, and both could be on a 12-hour clock"
    advice = "use the 24-hour clock, or two lines if you do mean overnight"
    stderr = "kilnfit: studio:3: {problem} ({advice})\n"
    expect fit() == CommandResult { exit_code: 2, stderr }
  })
}

test "other hours may pass midnight, and a record may reach the limit or pass max_rate"
    with scenarios {
  schedule = "rate=200,target=1220,attended=620-end"
  studio = StudioFile {
    max_temp: 1260,
    records: [Record { from: 20, to: 1120, rate: 400 }, Record { from: 1120, to: 1260, rate: 50 }],
    free: [
      "days=tue,from=13:00,to=1:00",
      "days=thu,from=9:00,to=0:30",
      "days=sat,from=9:00,to=24:00",
      "days=sun,from=0:00,to=5:00",
    ],
  }

  stdout = """
    Key in 1 step:
    Step  Rate °C/h  Target °C  Hold h:mm  Written on
       1        200       1220       0:00  line 1

    Compared with past firings:
      Step 1 asks for 200°C/h. From 1120 to 1220°C the kiln has been as slow as 50°C/h.
    The program runs for 6:00, or up to 7:30 if the kiln falls behind.

    Start times that suit your free hours:
      Tue 12 Jan 13:00 to 17:30
      Thu 14 Jan 09:00 to 17:00
      Sat 16 Jan 09:00 to 21:30

    Suggested start: Tue 12 Jan 13:30
      Be there for line 1, from 620°C to its end: Tue 12 Jan 16:30 to 21:00
      The program ends by Tue 12 Jan 21:00.

    """

  expect_report(schedule, studio, stdout, from: monday_morning)
}

test "blanks after a key are ignored, in both files" with scenarios {
  schedule = """
    rate = 100 , target=620
    rate = 60 , target=1220 , hold=10 , protected , attended\t= end
    """

  studio = """
    kiln scale=C , max_temp=1260 , max_rate = 300
    controller delay_timer , steps=6
    managed from=20 , to=1260 , rate = 100
    free days=sat-sun , from=7:00 , to=18:00
    """

  stdout = """
    Key in 2 steps:
    Step  Rate °C/h  Target °C  Hold h:mm  Written on
       1        100        620       0:00  line 1
       2         60       1220       0:10  line 2, protected

    The kiln has managed all of these rates before.
    The program runs for 16:10.

    Start times that suit your free hours:
      Fri 15 Jan 14:50 to Sat 16 Jan 01:49
      Sat 16 Jan 14:50 to Sun 17 Jan 01:49

    Suggested start: Fri 15 Jan 15:20
      Be there for line 2, at its end: Sat 16 Jan 07:30
      The program ends by Sat 16 Jan 07:30.

    """

  expect_report(schedule, studio, stdout, from: monday_morning)
}

table Blanks | text: Str {
  no_blank   | ""
  space      | " "
  tab        | "\t"
  several    | " \t  "
}

type SomeBlanks = List<Blanks> where 1 <= it.size <= 9

// Puts each of the blanks in turn where the file has a `~`.
fn with_blanks(file: Str, blanks: [Blanks]) -> Text {
  var text = ""
  for at, piece in file.split('~').list() {
    if at > 0 { text.add(blanks[at % blanks.size].text) }
    text.add(piece)
  }

  text
}

test "blanks around a key never change the answer" (blanks: SomeBlanks) with scenarios {
  studio = """
    kiln ~scale~=C,~max_temp~=1260,~max_rate~=300,~max_cooling~=150,~room~=15
    controller ~steps~=2,~delay_timer~,~max_hold~=2h,~rate_step~=10
    managed ~from~=20,~to~=1260,~rate~=90
    free ~days~=sat-sun,~from~=7:00,~to~=18:00
    """

  (last_step, exit_code) = each(
    ("~protected~,~rate~=60,~target~=700,~attended~,~hold~=10", 0),
    ("~rate~=60,~target~=700,~attended~=end,~protected~# the peak", 0),
    ("~rate~=55,~target~=700,~protected~,~", 1),
    ("~rate~=60,~target~=700,~protect~,~attended~", 2),
    ("~rate~=60,~tar get~=700", 2),
    ("~rate~=60,~target~=700,~protected\tattended~", 2),
    ("~rate~=60,~target~=700,~rate~=60", 2),
    ("~rate~=60,~target~=700,~protected~=no", 2),
    ("~rate~,~target~=700", 2),
    ("~rate~=60,~,~target~=700", 2),
  )

  schedule = "~rate~=104,~target~=600\n{last_step}"
  with_files(schedule.replace("~", ""), studio.replace("~", ""), () => {
    without = fit("--from {monday_morning}")
    expect without.exit_code == exit_code
    scenarios.write_file("glaze", with_blanks(schedule, blanks))
    scenarios.write_file("studio", with_blanks(studio, blanks))
    expect fit("--from {monday_morning}") == without
  })
}

fn with_cr_lf(file: Str) -> Text { "{file}\n".replace("\n", "\r\n") }

test "lines may end with CR LF, and a key in a comment doesn't count" with scenarios {
  // If line 1 were protected, the first two holds couldn't be merged. They come to just max_hold.
  schedule = """
    rate=200,target=820,hold=1h30m # soak,protected
    rate=50,target=820,hold=30,attended=hold
    rate=100,target=520,hold=1:00
    """

  studio = StudioFile {
    ..recorded_studio,
    steps: 2,
    max_hold: "2h",
    free: ["days=sun-mon,from=7:00,to=18:00"],
  }

  stdout = """
    Key in 2 steps:
    Step  Rate °C/h  Target °C  Hold h:mm  Written on
       1        200        820       2:00  lines 1-2, merged
       2        100        520       1:00  line 3

    The kiln has managed all of these rates before.
    The program runs for 10:00.

    Start times that suit your free hours:
      Mon 11 Jan 07:00 to 12:00
      Sun 17 Jan 07:00 to 12:00

    Suggested start: Mon 11 Jan 07:30
      Be there for line 2, during its hold: Mon 11 Jan 13:00 to 13:30
      The program ends by Mon 11 Jan 17:30.

    """

  expect_report(with_cr_lf(schedule), with_cr_lf(studio.text()), stdout, from: monday_morning)
}

test "a step that follows a comment after an unusual line break isn't dropped" with scenarios {
  with_files("rate=100,target=600 # dry\u{2028}rate=60,target=1222,protected", small_studio, () => {
    problem = "there's an unusual line break, U+2028 (use an ordinary one, or delete it)"
    expect fit() == CommandResult { exit_code: 2, stderr: "kilnfit: glaze:1: {problem}\n" }
  })
}

test "a reader that goes away ends the tool with 141" with scenarios {
  with_files("rate=100,target=600", small_studio, () => {
    process = start_command("glaze --studio studio")
    process.close_output()
    expect process.wait_for_exit(1m) == 141
  })
}
