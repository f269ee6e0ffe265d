// kilnfit SCHEDULE --studio FILE [--tolerance PERCENT]
//
// Reads the files and prints the report. Everything else is in modules that take plain values.
import cli
import io
import ./fields { Mistake }
import ./merging { Percent }
import ./program { Program }
import ./report
import ./schedule { Schedule }
import ./studio { Studio }
import ./timing { Timeline }

// Fits a firing schedule into a kiln's controller.
data Options {
  schedule: cli.File,
  studio: cli.File,         // the file that describes your kiln
  tolerance: Percent = 10,  // how far a merge may change a rate
}

Options is cli.Cli {
  schedule as "SCHEDULE", studio as "--studio FILE", tolerance as "--tolerance PERCENT"
}

table Problem | exit_code: u8 {
  refused     | 1
  bad_input   | 2
  lost_output | 3
}

type Failure { problem: Problem, message: Text }

fn load<T: Owned>(file: cli.File, parse: fn(Str) -> T fails Mistake) -> T {
  text = io.read_text(file.path()) catch e {
    fail Failure { problem: :bad_input, message: "{e.unquoted()}" }
  }

  parse(text) catch mistake {
    place = if mistake.line is some(line) { "{file.text()}:{line}" } else { "{file.text()}" }
    fail Failure { problem: :bad_input, message: "{place}: {mistake.message}" }
  }
}

fn print(text: Str) {
  io.with_stdout(add => add(text)) catch e {
    fail Failure { problem: :lost_output, message: "the output is incomplete: {e.unquoted()}" }
  }
}

fn run(options: Options) {
  studio = load(options.studio, text => Studio.parse(text))
  schedule = load(options.schedule, text => Schedule.parse(text, studio.kiln))
  program = Program.fit(schedule, studio.kiln, studio.controller, options.tolerance) catch refusal {
    message = "the schedule is refused: {report.reason(refusal, studio, options.tolerance)}"
    fail Failure { problem: :refused, message }
  }

  timeline = Timeline.of(program, studio.history)
  print(report.numbers_to_key_in(program, studio))
  print("\n" + report.comparison(program, studio) + report.length(timeline))
}

fn main() -> u8 {
  options = cli.read<Options>("kilnfit") catch e { return cli.report(e) }
  run(options) catch failure {
    io.print_error("kilnfit: {failure.message}")
    return failure.problem.exit_code
  }

  0
}
