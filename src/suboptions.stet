// Splits a line such as `rate=100,protected` with glibc's getsubopt. suboptions.c answers the port.

pub data Suboption { key: Text, value: Text? }

// Holds the whole suboption, with its value if it has one.
pub data UnknownKey { suboption: Text }

pub port Suboptions {
  // Blanks around a key are skipped, and so is a comma at the end.
  split(line: Str, keys: [Text]) readonly -> List<Suboption> fails UnknownKey
    require not line.has(0)  // C would take a zero byte for the end of the line.
}
