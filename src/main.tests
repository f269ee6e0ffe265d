// Runs the real main on a simulated machine. The tests that use this are in end_to_end/, by topic.
import server/scenarios { CommandResult, run_command }
import ./history { Record }
import ./samples { london_rules }
import ./studio_files { StudioFile, always_free }

// Only its limits ever get in the way, since the kiln keeps up and she's always free.
pub const small_studio = StudioFile {
  max_temp: 1260,
  max_cooling: 150,
  steps: 3,
  max_hold: "99:59",
  records: [Record { from: 20, to: 1260, rate: 300 }, Record { from: 1260, to: 20, rate: 150 }],
  free: always_free,
}

// The kiln has heated at 200 and cooled at 150, and she's free at weekends.
pub const recorded_studio = StudioFile {
  max_temp: 1260,
  records: [Record { from: 20, to: 1260, rate: 200 }, Record { from: 1260, to: 500, rate: 150 }],
}

// The studio is a StudioFile, or its text if the test is about how that's spelled.
pub fn with_files(schedule: Str, studio: any Shown, scene: fn()) {
  scenarios.run(
    main,
    autostart: false,
    settings: ["TZ={london_rules}"],
    files: [("glaze", schedule), ("studio", "{studio}")],
    scene,
  )
}

pub fn fit(options: Str = "") -> CommandResult { run_command("glaze --studio studio {options}") }

// The report's paragraphs, in the order that they're printed.
pub type Paragraph = numbers | warnings_and_length | start_times | suggestion

pub fn paragraph_of(run: CommandResult, which: Paragraph) -> Text {
  run.stdout.split_text("\n\n").list()[Int(which)]
}

// Returns one of them, from a run that has to succeed.
pub fn paragraph(which: Paragraph, options: Str = "") -> Text {
  run = fit(options)
  expect run.exit_code == 0 and run.stderr == ""
  paragraph_of(run, which).trim_end()
}

pub const friday_noon = "2027-01-08T12:00"
pub const monday_morning = "2027-01-11T05:00"

pub fn expect_report(
  schedule: Str,
  studio: any Shown,
  stdout: Str,
  from: Str = friday_noon,
  tolerance: Int? = none,
) {
  option = if tolerance is some(percent) { "--tolerance {percent}" } else { "" }
  with_files(schedule, studio, () => {
    expect fit("--from {from} {option}") == CommandResult { exit_code: 0, stdout }
  })
}

pub fn refused(reason: Str) -> CommandResult {
  CommandResult { exit_code: 1, stderr: "kilnfit: the schedule is refused: {reason}\n" }
}
