// A kiln, schedules and free hours for the tests of several modules.
import ./kiln { Kiln }
import ./schedule { Schedule }
import ./units { hours_and_minutes }

pub const small_kiln = Kiln {
  scale: :celsius,
  room: 20,
  max_temp: 1260,
  max_rate: 300,
  max_cooling: 150,
}

// Reads a schedule that has a space between its steps.
pub fn written(steps: Str) -> Schedule {
  Schedule.parse(steps.replace(" ", "\n"), small_kiln) catch mistake { panic("{mistake.message}") }
}

const day_names = ["mon", "tue", "wed", "thu", "fri", "sat", "sun"]

// The settings of the `free` lines for these days and these minutes of the clock. Monday is 0. A
// night that could be taken for a day on a 12-hour clock is written as two lines.
pub fn free_settings(first_day: Int, last_day: Int, from: Int, to: Int) -> List<Text> {
  if 60 <= to < from < 13 * 60 {
    return free_settings(first_day, last_day, from, 24 * 60)
      + free_settings(first_day + 1, last_day + 1, 0, to)
  }

  days = "{day_names[first_day % 7]}-{day_names[last_day % 7]}"
  ["days={days},from={hours_and_minutes(from)},to={hours_and_minutes(to)}"]
}
