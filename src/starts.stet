// The start times that put every attended stage within the owner's free time.
import time
import zone { Zone }
import ./free_hours { Span }
import ./studio { Studio }
import ./timing { Stage, Timeline }

// Starts are looked for over one week, since the free hours then repeat.
const search_minutes = 7 * 24 * 60

// How far into a range the suggested start is, so that being a little early or late does no harm.
const margin = 30m

// Without a delay timer, someone has to be there for the first minute. No line describes that.
const pressing_start = Stage { line: 0, earliest_start: 0s, latest_end: 1m }

pub type NoStart = never_free | past_the_calendar

// Returns the ranges of good start times in the week from a time. There's at least one.
pub fn find(timeline: Timeline, studio: Studio, from: Moment, local: Zone) -> List<Span> {
  // A day's slack covers the rounding of `from`, and any offset from UTC.
  period = Span { from, to: from + 1m * search_minutes + timeline.latest_end + 24h }
  if period.to > Moment.from_ms(time.max_millis) { fail NoStart.past_the_calendar }

  var stages = timeline.stages
  if not studio.controller.has_delay_timer { stages.push(pressing_start) }

  starts = suitable(candidates(from), stages, studio.free_hours.during(period, local))
  if starts.is_empty() { fail NoStart.never_free }
  ranges(starts)
}

spec fn is_free_throughout(free: [Span], start: Moment, stage: Stage) -> Bool {
  any span in free {
    span.from <= start + stage.earliest_start and start + stage.latest_end <= span.to
  }
}

spec fn are_in_order(spans: [Span]) -> Bool {
  every later in 0..spans.size {
    every earlier in 0..later {
      spans[earlier].from <= spans[later].from and spans[earlier].to <= spans[later].to
    }
  }
}

fn is_attendable(free: [Span], start: Moment, stage: Stage) -> Bool {
  claim if result { is_free_throughout(free, start, stage) }
  claim if are_in_order(free) and is_free_throughout(free, start, stage) { result }

  at = free.partition_point(span => span.to < start + stage.latest_end)
  free.get(at) is some(span) and span.from <= start + stage.earliest_start
}

// Returns the candidates that suit every stage.
fn suitable(candidates: [Moment], stages: [Stage], free: [Span]) -> List<Moment> {
  claim every start in result {
    every stage in stages { is_free_throughout(free, start, stage) }
  }

  // No good start is missed.
  claim every start in candidates {
    if are_in_order(free) and every stage in stages { is_free_throughout(free, start, stage) } {
      result.has(start)
    }
  }

  candidates.filter(start => stages.all(stage => is_attendable(free, start, stage)))
}

// Every whole minute of the week that begins at this time.
fn candidates(from: Moment) -> List<Moment> {
  List.filled_by(search_minutes, minute => from.round_up(1m) + 1m * minute)
}

// Joins starts that are a minute apart.
fn ranges(starts: [Moment]) -> List<Span> {
  var joined = List<Span>()
  for start in starts {
    if edit joined.last() is some(last) and last.to + 1m == start {
      last.to = start
    } else {
      joined.push(Span { from: start, to: start })
    }
  }

  joined
}

pub fn suggestion(range: Span) -> Moment {
  claim if range.from <= range.to { range.from <= result <= range.to }

  range.from + min(((range.to - range.from) / 2).round_down(1m), margin)
}
