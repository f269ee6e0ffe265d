// The example in README.md.
import server/scenarios
import /src/main { fit, with_files }

const readme: Str = embed "../../README.md"
const schedule: Str = embed "../../examples/glaze.txt"
const studio: Str = embed "../../examples/studio.txt"

fn has_block(text: Str) -> Bool { readme.contains("```\n{text}```\n") }

test "README.md shows both example files, and what's printed for them" with scenarios {
  expect has_block(schedule) and has_block(studio)

  options = "--from 2027-01-07T12:00"
  command = "$ tmp/main examples/glaze.txt --studio examples/studio.txt {options}"
  with_files(schedule, studio, () => {
    run = fit(options)
    expect run.exit_code == 0 and has_block("{command}\n{run.stdout}")
  })
}
