// A kiln, schedules, a time zone and free hours for the tests of several modules.
import zone { Zone }
import ./kiln { Controller, Kiln }
import ./limits { Limits }
import ./schedule { Schedule }
import ./tolerance { Percent }
import ./units { hours_and_minutes }

pub const small_kiln = Kiln {
  scale: :celsius,
  room: 20,
  max_temp: 1260,
  max_rate: 300,
  max_cooling: 150,
}

pub fn limits_of(
  controller: Controller,
  kiln: Kiln = small_kiln,
  tolerance: Percent = 10,
) -> Limits {
  Limits { kiln, controller, tolerance }
}

// Reads a schedule that has a space between its steps.
pub fn written(steps: Str) -> Schedule {
  Schedule.parse(steps.replace(" ", "\n"), small_kiln) catch mistake { panic("{mistake.message}") }
}

// The clocks go forward at 01:00 on 28 March 2027, and back at 02:00 on 31 October.
pub const london_rules = "GMT0BST,M3.5.0/1,M10.5.0"

pub fn london() -> Zone { zone.parse_posix(london_rules) else panic("that's a zone") }

const day_names = ["mon", "tue", "wed", "thu", "fri", "sat", "sun"]

// The settings of the `free` lines for these days and these minutes of the clock. Monday is 0. A
// night that could be taken for a day on a 12-hour clock is written as two lines.
pub fn free_settings(first_day: Int, last_day: Int, from: Int, to: Int) -> List<Text> {
  if 60 <= to < from < 13 * 60 {
    return free_settings(first_day, last_day, from, 24 * 60)
      + free_settings(first_day + 1, last_day + 1, 0, to)
  }

  days = "{day_names[first_day % 7]}-{day_names[last_day % 7]}"
  ["days={days},from={hours_and_minutes(from)},to={hours_and_minutes(to)}"]
}
