// The start times that put every attended stage within the owner's free time.
import time
import zone { Zone }
import ./free_hours { Span, are_apart, is_in_one_of, week }
import ./studio { Studio }
import ./timing { Stage, Timeline }

// The free hours repeat each week, but a clock change can spoil a start, or put it off by an hour.
// In this many weeks every start comes round at least twice.
pub const search_weeks = 3
const search_time = week * search_weeks

// How far into a range the suggested start is, so that being a little early or late does no harm.
const margin = 30m

// Without a delay timer, someone has to be there for the first minute. No line describes that.
const pressing_start = Stage { line: 0, earliest_start: 0s, latest_end: 1m }

// She may start at any whole minute from the first to the last, including both.
pub data StartRange { first: Moment, last: Moment }

pub type NoStart = never_free | past_the_calendar

pub spec fn is_whole_minute(moment: Moment) -> Bool { moment.micros() % 60_000_000 == 0 }

// The start is one of the times that these ranges show.
spec fn is_offered(ranges: [StartRange], start: Moment) -> Bool {
  is_whole_minute(start) and any range in ranges { range.first <= start <= range.last }
}

// She has to be there when a stage begins, even if it takes no time.
spec fn is_home_between(from: Moment, to: Moment, studio: Studio, local: Zone) -> Bool {
  studio.free_hours.include(from, local) and every moment: Moment {
    if from <= moment < to { studio.free_hours.include(moment, local) }
  }
}

// A stage that's a moment may come at its very latest time, so she has to be there then too.
spec fn is_home_for(stage: Stage, start: Moment, studio: Studio, local: Zone) -> Bool {
  (from, to) = (start + stage.earliest_start, start + stage.latest_end)
  is_home_between(from, to, studio, local)
    and if stage.is_moment and from < to { studio.free_hours.include(to, local) }
}

spec fn suits_her(start: Moment, timeline: Timeline, studio: Studio, local: Zone) -> Bool {
  (studio.controller.has_delay_timer or is_home_between(start, start + 1m, studio, local))
    and every stage in timeline.stages { is_home_for(stage, start, studio, local) }
}

// Returns a week's ranges of good start times, beginning with the first good one from a time.
pub fn find(timeline: Timeline, studio: Studio, from: Moment, local: Zone) -> List<StartRange> {
  // Whichever offered time she starts at, she's free for every moment of every stage.
  claim if succeeds {
    every start: Moment {
      if is_offered(result, start) {
        from <= start < from + 21 * 24h and suits_her(start, timeline, studio, local)
      }
    }
  }

  claim if succeeds {
    result.size > 0 and every range in result {
      range.first <= range.last and is_whole_minute(range.first) and is_whole_minute(range.last)
    }
  }

  // No start that suits her is missed, unless it's a week or more after one that's offered.
  claim if not fails NoStart.past_the_calendar {
    every start: Moment {
      if is_whole_minute(start)
          and from <= start < from + 21 * 24h
          and suits_her(start, timeline, studio, local) {
        succeeds
          and (is_offered(result, start) or any range in result { range.first + 168h <= start })
      }
    }
  }

  // The calendar is blamed only if the last start could end in its last day, or later.
  claim if fails NoStart.past_the_calendar {
    from + 22 * 24h + timeline.longest > Moment.from_ms(time.max_millis)
  }

  // A day's slack covers the rounding of `from`, and any offset from UTC.
  period = Span { from, until: from + search_time + timeline.longest + 24h }
  if period.until > Moment.from_ms(time.max_millis) { fail NoStart.past_the_calendar }

  var stages = timeline.stages
  if not studio.controller.has_delay_timer { stages.push(pressing_start) }

  free = studio.free_hours.during(period, local)
  starts = suitable(candidates(from), stages, free)
  prove every start in starts { suits_her(start, timeline, studio, local) }

  prove every start: Moment {
    if is_whole_minute(start)
        and from <= start < from + search_time
        and suits_her(start, timeline, studio, local) {
      starts.has(start)
    }
  } by {
    prove every stage in stages { is_free_throughout(free, start, stage) } by {
      one_span_covers(free, start + stage.earliest_start, start + stage.latest_end)
    }
  }

  first = starts.first() else fail NoStart.never_free
  ranges(starts.filter(start => start < first + week))
}

spec fn is_free_throughout(free: [Span], start: Moment, stage: Stage) -> Bool {
  any span in free {
    span.from <= start + stage.earliest_start < span.until
      and start + stage.latest_end <= span.until
      and if stage.is_moment { start + stage.latest_end < span.until }
  }
}

// Since the spans are apart, a time that's free throughout lies in just one of them.
proof fn one_span_covers(free: [Span], from: Moment, to: Moment) {
  require are_apart(free) and is_in_one_of(free, from)
  require every moment: Moment {
    if from <= moment < to { is_in_one_of(free, moment) }
  }

  claim any span in free { span.from <= from < span.until and to <= span.until }
}

fn is_attendable(free: [Span], start: Moment, stage: Stage) -> Bool {
  claim if result { is_free_throughout(free, start, stage) }
  claim if are_apart(free) and is_free_throughout(free, start, stage) { result }

  (begins, ends) = (start + stage.earliest_start, start + stage.latest_end)
  at = free.partition_point(span => span.until <= begins)
  span = free.get(at) else return false
  span.from <= begins and if stage.is_moment { ends < span.until } else { ends <= span.until }
}

// Returns the candidates that suit every stage.
fn suitable(candidates: [Moment], stages: [Stage], free: [Span]) -> List<Moment> {
  claim every start in result {
    every stage in stages { is_free_throughout(free, start, stage) }
  }

  // No good start is missed.
  claim every start in candidates {
    if are_apart(free) and every stage in stages { is_free_throughout(free, start, stage) } {
      result.has(start)
    }
  }

  candidates.filter(start => stages.all(stage => is_attendable(free, start, stage)))
}

// Every whole minute of the search that begins at this time.
fn candidates(from: Moment) -> List<Moment> {
  proved require from <= Moment.from_ms(time.max_millis)
  claim every start: Moment {
    result.has(start) == (is_whole_minute(start) and from <= start < from + search_time)
  }

  minutes = List.filled_by(search_time / 1m, minute => from.round_up(1m) + 1m * minute)
  prove every start: Moment {
    if is_whole_minute(start) and from <= start < from + search_time {
      minutes[(start - from) / 1m] == start
    }
  }

  minutes
}

// Joins starts that are a minute apart.
fn ranges(starts: [Moment]) -> List<StartRange> {
  proved require every start in starts {
    is_whole_minute(start) and start <= Moment.from_ms(time.max_millis) + search_time
  }

  claim every start: Moment { is_offered(result, start) == starts.has(start) }
  claim every range in result {
    range.first <= range.last and is_whole_minute(range.first) and is_whole_minute(range.last)
  }

  var joined = List<StartRange>()
  for start in starts {
    if edit joined.last() is some(range) and range.last + 1m == start {
      range.last = start
    } else {
      joined.push(StartRange { first: start, last: start })
    }
  }

  joined
}

pub fn suggestion(range: StartRange) -> Moment {
  claim if range.first <= range.last { range.first <= result <= range.last }
  claim if range.first <= range.last and is_whole_minute(range.first) {
    is_offered([range], result)
  }

  range.first + min(((range.last - range.first) / 2).round_down(1m), margin)
}
