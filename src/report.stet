// The wording of what the command prints.
import unicode
import zone { Zone }
import ./limits { Limit, Limits }
import ./merging { Obstacle }
import ./program { Program, Refusal, Segment, Shortfall }
import ./rounding { RateProblem }
import ./schedule { Step }
import ./starts { NoStart, StartRange }
import ./studio { Studio }
import ./timing { Stage, Timeline }
import ./units { Scale, hours_and_minutes }

pub fn numbers_to_key_in(program: Program, studio: Studio) -> Text {
  // The table has a heading, and then each step's own numbers, in order.
  claim before unicode.format_table(rows, _) {
    rows.size == program.segments.size + 1 and every index, segment in program.segments {
      shows(rows[index + 1], index + 1, segment.keyed)
    }
  }

  claim any unicode.format_table(_, _) returned lines { result.ends_with(lines) }

  unit = "°{studio.kiln.scale.letter}"
  var rows: List<List<Text>> = [
    ["Step", "Rate {unit}/h", "Target {unit}", "Hold h:mm", "Written on"],
  ]
  for index, segment in program.segments {
    step = segment.keyed
    hold = hours_and_minutes(step.hold)
    origin = source(segment.written) + rounding_note(segment)
    rows.push(["{index + 1}", "{step.rate}", "{step.target}", hold, origin])
  }

  "Key in {program.segments.size.with_noun("step", "steps")}:\n"
    + unicode.format_table(rows, [:right, :right, :right, :right])
}

spec fn shows(row: [Text], number: Int, step: Step) -> Bool {
  row.size == 5
    and row[0].bytes == decimal(number)
    and row[1].bytes == decimal(step.rate)
    and row[2].bytes == decimal(step.target)
    and row[3].bytes == decimal(step.hold / 60) + [':'] + zero_padded(step.hold % 60, 2)
}

fn source(written: [Step]) -> Text {
  first = written[0]
  if written.size == 1 {
    return if first.is_protected { "line {first.line}, protected" } else { "line {first.line}" }
  }

  rates = written.filter(step => step.has_ramp()).map(step => "{step.rate}")
  lines = "lines {first.line}-{written[written.size - 1].line}, merged"
  if rates.size > 1 { "{lines} from rates {rates.join(", ")}" } else { lines }
}

fn rounding_note(segment: Segment) -> Text {
  if segment.keyed.rate == segment.unrounded_rate { return "" }
  ", rounded from {segment.unrounded_rate}"
}

// Compares the rates that will be keyed in with the kiln's records.
pub fn comparison(program: Program, studio: Studio) -> Text {
  scale = studio.kiln.scale
  var warnings = ""
  for index, segment in program.segments {
    for stretch in studio.history.compare(segment.keyed) {
      finding = match stretch.pace {
        :managed => continue
        :lagging(slowest) => "has been as slow as {scale.per_hour(slowest)}"
        :guessed(guess) => "has no record, so the times allow for {scale.per_hour(guess)}"
        :untried => "has no record, and may be slower"
      }

      warnings.add("  Step {index + 1} asks for {scale.per_hour(segment.keyed.rate)}. ")
      warnings.add("From {stretch.from} to {scale.degrees(stretch.to)} the kiln {finding}.\n")
    }
  }

  if warnings.is_empty() { return "The kiln has managed all of these rates before.\n" }
  "Compared with past firings:\n{warnings}"
}

// The fewest whole minutes that are at least this long.
fn minutes_covering(time: Duration) -> Int {
  claim (result - 1) * 60_000_000 < time.micros() <= result * 60_000_000

  time.micros().ceil_div(1m.micros())
}

pub fn length(timeline: Timeline) -> Text {
  spec least = hours_and_minutes(minutes_covering(timeline.shortest))
  spec most = hours_and_minutes(minutes_covering(timeline.longest))
  claim result.starts_with("The program runs for {least}")
  claim result.ends_with(
    if least == most { "for {most}.\n" } else { "up to {most} if the kiln falls behind.\n" }
  )

  shortest = hours_and_minutes(minutes_covering(timeline.shortest))
  longest = hours_and_minutes(minutes_covering(timeline.longest))
  if shortest == longest { return "The program runs for {shortest}.\n" }
  "The program runs for {shortest}, or up to {longest} if the kiln falls behind.\n"
}

// Lists the start times, and then lays out the firing for one of the earliest.
pub fn start_times(ranges: [StartRange], timeline: Timeline, local: Zone, scale: Scale) -> Text {
  require ranges.size > 0

  // The program is said to end at the suggested start plus the longest length that's shown.
  claim any starts.suggestion(range) returned suggested {
    range == ranges[0] and any show_time(end, _, _) returned shown {
      result.ends_with("ends by {shown}.\n")
        and if starts.is_whole_minute(suggested) {
          end == suggested + 1m * minutes_covering(timeline.longest)
        }
    }
  }

  var text = "Start times that suit your free hours:\n"
  for range in ranges { text.add("  {show_times(range.first, range.last, local)}\n") }

  start = starts.suggestion(ranges[0])
  text.add("\nSuggested start: {show_time(start, local)}\n")
  for stage in timeline.stages {
    arrives = (start + stage.earliest_start).round_down(1m)
    leaves = (start + stage.latest_end).round_up(1m)
    text.add("  Be there for {stage_name(stage, scale)}: {show_times(arrives, leaves, local)}\n")
  }

  text + "  The program ends by {show_time((start + timeline.longest).round_up(1m), local)}.\n"
}

fn stage_name(stage: Stage, scale: Scale) -> Text {
  line = "line {stage.line}"
  match stage.part {
    :whole => line
    :at(reached) => "{line}, at {scale.degrees(reached)}"
    :end => "{line}, at its end"
    :between(first, last) => "{line}, from {first} to {scale.degrees(last)}"
    :to_end(first) => "{line}, from {scale.degrees(first)} to its end"
    :hold => "{line}, during its hold"
    :last(minutes) => "{line}, during its last {hours_and_minutes(minutes)}"
  }
}

// Names the zone only in the hour that the clocks show twice.
fn show_time(moment: Moment, local: Zone, pattern: Str = "%a %-d %b %H:%M") -> Text {
  is_repeated = local.to_moment(local.to_local(moment)) is :ambiguous(_, _)
  local.format(if is_repeated { "{pattern} %Z" } else { "{pattern}" }, moment)
}

fn show_times(first: Moment, last: Moment, local: Zone) -> Text {
  from = show_time(first, local)
  if first == last { return from }

  is_one_day = local.to_local(first).date == local.to_local(last).date
  to = if is_one_day { show_time(last, local, "%H:%M") } else { show_time(last, local) }
  "{from} to {to}"
}

pub fn why_no_start(no_start: NoStart, timeline: Timeline, studio: Studio) -> Text {
  if no_start is :past_the_calendar { return "the firing could run past the year 9999" }

  var text = "no start time within {starts.search_weeks} weeks suits your free hours. "
  text.add("You would have to be there:")
  if not studio.controller.has_delay_timer {
    text.add("\n  to press start, since the controller has no delay_timer")
  }

  for stage in timeline.stages {
    from = hours_and_minutes(stage.earliest_start / 1m)
    to = hours_and_minutes(minutes_covering(stage.latest_end))
    text.add("\n  from {from} to {to} after the start, for {stage_name(stage, studio.kiln.scale)}")
  }

  text
}

pub fn reason(refusal: Refusal, limits: Limits) -> Text {
  match refusal {
    :beyond_limit(step, limit) => "line {step.line} {excess(step, limit, limits)}"
    :no_rate(step, problem) => "line {step.line} {why_no_rate(step, problem, limits)}"
    :too_many_steps(shortfall) => why_too_long(shortfall, limits)
  }
}

fn why_no_rate(step: Step, problem: RateProblem, limits: Limits) -> Text {
  kiln = limits.kiln
  rate = kiln.scale.per_hour(step.rate)
  rate_step = kiln.scale.per_hour(limits.controller.rate_step)
  multiples = "the controller only takes multiples of {rate_step}"
  match problem {
    :all_too_fast => {
      limit = kiln.scale.per_hour(kiln.rate_limit(step.from, step.target))
      "has to keep to the kiln's limit of {limit}, and {multiples}"
    }
    :protected => "is protected, so its rate of {rate} can't be rounded, and {multiples}"
    :too_slow => {
      slowest = "the controller's slowest rate, {rate_step}"
      "has a rate of {rate}, and {slowest}, is more than {limits.tolerance}% faster"
    }
  }
}

fn why_too_long(shortfall: Shortfall, limits: Limits) -> Text {
  var text = "merging within {limits.tolerance}% still leaves {shortfall.splits.size + 1} steps, "
  text.add("and the controller holds {limits.controller.steps}")
  for split in shortfall.splits {
    text.add("\n  line {split.line} can't join the step from line {split.run_line}: ")
    text.add(explanation(split.obstacle))
  }

  text + match shortfall.tolerance_needed {
    some(needed) => "\nIt would fit with --tolerance {needed}."
    none => "\nNo tolerance would make it fit."
  }
}

table explanation(obstacle: Obstacle) -> Str {
  :protected    => "one of them is protected"
  :hold         => "the hold between them would be lost"
  :turn         => "one heats and the other cools"
  :unlike_rates => "their rates are too far apart"
  :no_multiple  => "no multiple of rate_step that the kiln allows is near enough to their rates"
  :long_hold    => "together they hold for longer than the controller can"
}

fn excess(step: Step, limit: Limit, limits: Limits) -> Text {
  kiln = limits.kiln
  (target, rate) = (kiln.scale.degrees(step.target), kiln.scale.per_hour(step.rate))
  match limit {
    :max_temp => "goes to {target}, and the kiln's limit is {kiln.scale.degrees(kiln.max_temp)}"
    :room => "goes to {target}, which is below the room's {kiln.scale.degrees(kiln.room)}"
    :max_rate => {
      action = if step.has_ramp() { "heats at" } else { "has a rate of" }
      "{action} {rate}, and the kiln's limit is {kiln.scale.per_hour(kiln.max_rate)}"
    }
    :max_cooling =>
      "cools at {rate}, and the kiln's limit is {kiln.scale.per_hour(kiln.max_cooling)}"
    :max_hold => {
      longest = hours_and_minutes(limits.controller.max_hold)
      "holds for {hours_and_minutes(step.hold)}, and the controller's limit is {longest}"
    }
  }
}
