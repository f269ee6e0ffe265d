// A kiln and schedules for the tests of several modules.
import ./kiln { Kiln }
import ./schedule { Schedule }

pub const small_kiln = Kiln {
  scale: :celsius,
  room: 20,
  max_temp: 1260,
  max_rate: 300,
  max_cooling: 150,
}

// Reads a schedule that has a space between its steps.
pub fn written(steps: Str) -> Schedule {
  Schedule.parse(steps.replace(" ", "\n"), small_kiln) catch mistake { panic("{mistake.message}") }
}
