// Writes studio files, so that a test names only the settings that it's about.
import ./history { Record }

pub const always_free: List<Text> = ["days=mon-sun,from=0:00,to=24:00"]

// A setting that's none is left out of the file.
pub data StudioFile {
  scale: Text = "C",
  max_temp: Int = 1300,
  max_rate: Int = 300,
  max_cooling: Int? = none,
  room: Int? = none,
  steps: Int = 6,
  max_hold: Text? = none,
  rate_step: Int? = none,
  has_delay_timer: Bool = false,
  records: List<Record> = [],
  free: List<Text> = ["days=sat-sun,from=7:00,to=18:00"],
}

// The kiln is on line 1 and the controller on line 2. The records follow, and then the free hours.
pub StudioFile is Shown {
  fn text(self) -> Text {
    var file = "kiln scale={@scale},max_temp={@max_temp},max_rate={@max_rate}"
    if @max_cooling is some(rate) { file.add(",max_cooling={rate}") }
    if @room is some(temperature) { file.add(",room={temperature}") }

    file.add("\ncontroller steps={@steps}")
    if @max_hold is some(time) { file.add(",max_hold={time}") }
    if @rate_step is some(rate) { file.add(",rate_step={rate}") }
    if @has_delay_timer { file.add(",delay_timer") }

    for record in @records {
      file.add("\nmanaged from={record.from},to={record.to},rate={record.rate}")
    }

    for settings in @free { file.add("\nfree {settings}") }
    file
  }
}
