fn parsed(text: Str) -> Fields { Fields.parse(Line { number: 3, text }, ["size", "fast"]) }

fn number(text: Str) -> Int {
  text.to_int() else fail BadValue { problem: "isn't a number" }
}

fn complaint(text: Str) -> Text {
  _ = {
    fields = parsed(text)
    (fields.flag("fast"), fields.required("size", number))
  } catch mistake {
    expect mistake.line == 3
    return mistake.message
  }

  "none"
}

test "comments and blank lines are skipped, but counted" {
  expect content_lines("\u{feff}a\r\n\n  # note\n b # why\n")
    == [Line { number: 1, text: "a" }, Line { number: 4, text: "b" }]
}

test "a comment ends with its line, whatever the line ending" {
  ending = each("\n", "\r\n", "\r")
  expect content_lines("a # why{ending}{ending}b{ending}")
    == [Line { number: 1, text: "a" }, Line { number: 3, text: "b" }]
}

test "values and flags are read" {
  expect parsed("fast, size= 4 ").required("size", number) == 4
  expect parsed("fast").optional("size", number) is none
  expect parsed("fast").flag("fast") and not parsed("size=4").flag("fast")
}

expect complaint("sise=4") == `unknown key "sise" (the keys are size, fast)`
expect complaint("size=1,200") == `unknown key "200" (the keys are size, fast)`
expect complaint("size=4,size=4") == "size is given twice"
expect complaint("fast") == "size is missing"
expect complaint("size") == "size needs a value"
expect complaint("size=big") == "size=big isn't a number"
expect complaint("size=4,fast=no") == "fast takes no value"
expect complaint("size=4\0,fast") == "there's a zero byte"
