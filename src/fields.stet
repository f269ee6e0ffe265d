// The syntax that both input files share: lines of `key=value` settings, with comments after `#`.
import ./suboptions { Suboptions }

// Something wrong in a file. `line` is none if it's about the whole file.
pub data Mistake { line: Int?, message: Text }

// What's wrong with one value, worded to follow it.
pub data BadValue { problem: Text }

pub data Line { number: Int, text: Str }

// Returns the lines that have something on them, without their comments.
pub fn content_lines(file: Str) -> List<Line> {
  // A lone CR ends a line too, or a comment would swallow the steps that follow it.
  all_lines = file.trim_prefix("\u{feff}").lines().flat_map(line => line.split('\r').list())
  var lines = List<Line>()
  for index, line in all_lines {
    number = index + 1
    for character in line.trim().chars {
      if not is_unusual_break(character) { continue }
      code = Int(character).hex(4).upper_ascii()
      message = "there's an unusual line break, U+{code} (use an ordinary one, or delete it)"
      fail Mistake { line: number, message }
    }

    text = line.cut('#').0.trim()
    if not text.is_empty() { lines.push(Line { number, text }) }
  }

  lines
}

// Only some editors start a new line at these, so there's no telling where a comment would end.
fn is_unusual_break(character: Char) -> Bool {
  character is '\u{b}' | '\u{c}' | '\u{85}' | '\u{2028}' | '\u{2029}'
}

pub type Fields { pub readonly line: Int, values: Map<Text, Text?> }

// Fails if the line has a key that isn't in `keys`, or has one twice.
pub fn Fields.parse(line: Line, keys: [Text]) -> Fields {
  var fields = Fields { line: line.number, values: Map() }
  if line.text.has(0) { fail fields.mistake("there's a zero byte") }

  suboptions = Suboptions.split(line.text, keys) catch unknown {
    key = unknown.suboption.cut('=').0
    fail fields.mistake("unknown key \"{key}\" (the keys are {keys.join(", ")})")
  }

  for suboption in suboptions {
    if fields.has(suboption.key) { fail fields.mistake("{suboption.key} is given twice") }
    fields.values[suboption.key] = suboption.value
  }

  fields
}

pub fn Fields.mistake(self, message: Str) -> Mistake { Mistake { line: @line, message } }

pub fn Fields.has(self, key: Str) -> Bool { @values.has(key) }

// The key is there with no `=` after it.
pub fn Fields.is_bare(self, key: Str) -> Bool { @values.get(key) is some(none) }

// A flag takes no value, so that `protected=no` can't be read as protected.
pub fn Fields.flag(self, key: Str) -> Bool {
  value = @values.get(key) else return false
  if value is not none { fail @mistake("{key} takes no value") }
  true
}

pub fn Fields.required<T>(self, key: Str, parse: fn(Str) -> T fails BadValue) -> T {
  @optional(key, parse) else fail @mistake("{key} is missing")
}

pub fn Fields.optional<T>(self, key: Str, parse: fn(Str) -> T fails BadValue) -> T? {
  value = try @values.get(key)
  text = value else fail @mistake("{key} needs a value")
  parse(text.trim()) catch bad { fail @mistake("{key}={text.trim()} {bad.problem}") }
}
