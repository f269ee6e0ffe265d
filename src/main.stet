// kilnfit SCHEDULE --studio FILE [--tolerance PERCENT] [--from TIME]
//
// Reads the files and prints the report. Everything else is in modules that take plain values.
import cli
import io
import system
import zone { Zone }
import ./fields { Mistake }
import ./limits { Limits }
import ./program { Program }
import ./report
import ./schedule { Schedule }
import ./starts
import ./studio { Studio }
import ./timing { Timeline }
import ./tolerance { Percent }

// Fits a firing schedule into a kiln's controller, and finds when to start it.
data Options {
  schedule: cli.File,
  studio: cli.File,         // the file that describes your kiln and your free hours
  tolerance: Percent = 10,  // how far a merge may change a rate, or rounding raise it
  from: zone.LocalTime?,    // the earliest start, as 2027-01-08T18:00, if not now
}

Options is cli.Cli {
  schedule as "SCHEDULE",
  studio as "--studio FILE",
  tolerance as "--tolerance PERCENT",
  from as "--from TIME"
}

table Problem | exit_code: u8 {
  refused     | 1
  bad_input   | 2
  no_start    | 3
  lost_output | 4
}

type Failure { problem: Problem, message: Text }

fn load<T: Owned>(file: cli.File, parse: fn(Str) -> T fails Mistake) -> T {
  text = io.read_text(file.path()) catch e {
    fail Failure { problem: :bad_input, message: "{e.unquoted()}" }
  }

  parse(text) catch mistake {
    place = if mistake.line is some(line) { "{file.text()}:{line}" } else { "{file.text()}" }
    fail Failure { problem: :bad_input, message: "{place}: {mistake.message}" }
  }
}

fn print(text: Str) {
  io.with_stdout(add => add(text)) catch e {
    fail Failure { problem: :lost_output, message: "the output is incomplete: {e.unquoted()}" }
  }
}

fn earliest_start(from: zone.LocalTime?, local: Zone) -> Moment {
  wall = from else return Clock.now()
  match local.to_moment(wall) {
    :unique(moment) | :ambiguous(moment, _) | :skipped(_, moment) => moment
  }
}

fn run(options: Options) {
  // A schedule that's refused, or can't be read, gets no numbers.
  claim before print(_) { Program.fit returned _ }
  claim never uses Stdout except [print]

  // A run that succeeds has printed the numbers of the program that was fitted.
  claim if succeeds {
    any Program.fit(_, kept_to) returned fitted {
      kept_to.tolerance == options.tolerance
        and any report.numbers_to_key_in(shown, _) returned numbers {
          identical(shown, fitted) and print(numbers) returned _
        }
    }
  }

  // It's the schedule that was read that's fitted, to the kiln and the controller that were read.
  claim before Program.fit(written, kept_to) {
    (any load<Schedule>(_, _) returned loaded { identical(written, loaded) })
      and any load<Studio>(_, _) returned place {
        kept_to.kiln == place.kiln and kept_to.controller == place.controller
      }
  }

  // Starts are found for that program's own timeline, with the records and hours that were read.
  claim before starts.find(timed, place, _, _) {
    (any load<Studio>(_, _) returned loaded { identical(place, loaded) })
      and any Program.fit(_, _) returned fitted {
        identical(timed, Timeline.of(fitted, place.history))
      }
  }

  // Those are the starts that are shown, by the same timeline and in the same zone.
  claim before report.start_times(shown, laid_out, shown_in, _) {
    any starts.find(timed, _, _, found_in) returned found {
      found == shown and identical(laid_out, timed) and identical(shown_in, found_in)
    }
  }

  // The length that was shown is that timeline's too.
  claim before report.start_times(_, laid_out, _, _) {
    any report.length(measured) returned _ { identical(measured, laid_out) }
  }

  claim if succeeds {
    any report.start_times(_, _, _, _) returned times {
      any print(text) returned _ { text.ends_with(times) }
    }
  }

  local = zone.local(system.time_zone()) catch e {
    fail Failure { problem: :bad_input, message: "{e}" }
  }

  studio = load(options.studio, text => Studio.parse(text))
  schedule = load(options.schedule, text => Schedule.parse(text, studio.kiln))
  limits = Limits { kiln: studio.kiln, controller: studio.controller, tolerance: options.tolerance }
  program = Program.fit(schedule, limits) catch refusal {
    message = "the schedule is refused: {report.reason(refusal, limits)}"
    fail Failure { problem: :refused, message }
  }

  timeline = Timeline.of(program, studio.history)
  print(report.numbers_to_key_in(program, studio))
  print("\n" + report.comparison(program, studio) + report.length(timeline))

  // The numbers are still of use to someone who can change her plans, so they're printed first.
  ranges = starts.find(
    timeline,
    studio,
    earliest_start(options.from, local),
    local,
  ) catch no_start {
    fail Failure { problem: :no_start, message: report.why_no_start(no_start, timeline, studio) }
  }

  print("\n" + report.start_times(ranges, timeline, local, studio.kiln.scale))
}

fn main() -> u8 {
  options = cli.read<Options>("kilnfit") catch e { return cli.report(e) }
  run(options) catch failure {
    io.print_error("kilnfit: {failure.message}")
    return failure.problem.exit_code
  }

  0
}
