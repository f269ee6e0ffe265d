// These tests call the real getsubopt.

const keys: List<Text> = ["rate", "hold"]

test "a line is split into keys and values" {
  expect Suboptions.split("rate=100, hold,rate=,hold=a=b,", keys) == [
    Suboption { key: "rate", value: "100" },
    Suboption { key: "hold", value: none },
    Suboption { key: "rate", value: "" },
    Suboption { key: "hold", value: "a=b" },
  ]
}

test "only the exact key is known" {
  suboption = each("rat=1", "rates=1", "Rate=1", "ra te=1", "=1", "200", "")
  _ = Suboptions.split("hold=1,{suboption},hold=2", keys) catch unknown {
    expect unknown.suboption == suboption
    return
  }

  panic("the key was accepted")
}

// Generated text would rarely hold a key, so lines are built from these.
table Fragment | text: Str {
  rate         | "rate"
  hold         | "hold"
  equals       | "="
  comma        | ","
  space        | " "
  tab          | "\t"
  accent       | "é"
}

fn plain_split(line: Str) -> List<Suboption>? {
  var parts = line.split(',').list()
  if parts[parts.size - 1].is_blank() { _ = parts.pop() }

  var suboptions = List<Suboption>()
  for part in parts {
    (written_key, value) = part.cut('=')
    key = written_key.trim()
    if key != "rate" and key != "hold" { return none }
    suboptions.push(Suboption { key, value })
  }

  suboptions
}

test "it agrees with a plain split" (fragments: List<Fragment>) {
  line = fragments.map(fragment => fragment.text).join("")
  if plain_split(line) is some(expected) {
    expect Suboptions.split(line, keys) == expected
  } else {
    expect Suboptions.split(line, keys) fails UnknownKey { .. }
  }
}
