import unicode
import ./samples { small_kiln }

test "each step starts where the last one ended" {
  file = "# Slump\nrate=100,target=600\n\nattended,hold=1h,target=480C,rate=50C/h,protected\n"
  expect Schedule.parse(file, small_kiln).steps == [
    Step { line: 2, from: 20, rate: 100, target: 600 },
    Step {
      line: 4,
      from: 600,
      rate: 50,
      target: 480,
      hold: 60,
      is_protected: true,
      attended: [:whole],
    },
  ]
}

test "rate=max is the kiln's limit in that direction" {
  schedule = Schedule.parse("rate=max,target=800\nrate=max,target=500", small_kiln)
  expect schedule.steps.map(step => Int(step.rate)) == [300, 150]
}

test "a comment hides a step exactly when Unicode puts them on one line" {
  var misread = List<Text>()
  for code in 0..=0xffff {
    character = Char.of(u32(code)) else continue

    // Unicode's white space is the tab, the spaces and the line breaks.
    is_break =
      character.is_space() and character != '\t' and unicode.category(character) != :space_separator

    file = "rate=100,target=600 # dry{character}rate=60,target=1222"
    is_hidden = (Schedule.parse(file, small_kiln).steps.size == 1) catch _ { false }
    if is_hidden == is_break { misread.push(code.hex(4)) }
  }

  expect misread == []
}

test "a mistake is reported with its line" {
  line = each(
    "rate=100,target=600,protect",
    "rate=100,target=1100F",
    "rate=100,target=600,hold=600C",
    "rate=100 target=600",
    "rate=100",
    "target=600",
  )

  expect Schedule.parse("rate=50,target=90\n{line}", small_kiln) fails Mistake { line: some(2), .. }
}

expect Schedule.parse("# empty", small_kiln) fails Mistake { line: none, .. }
