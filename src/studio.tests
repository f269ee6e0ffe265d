const kiln_line = "kiln scale=C,max_temp=1260,max_rate=300\n"

fn complaint(file: Str) -> (Int?, Text) {
  _ = Studio.parse(file) catch mistake { return (mistake.line, mistake.message) }
  (none, "none")
}

test "every limit is read, in any order" {
  studio = Studio.parse(
    "controller\tsteps=8,max_hold=99:59\nkiln max_temp=2300F,max_rate=600,max_cooling=150,room=50,scale=F"
  )

  expect studio.controller == Controller { steps: 8, max_hold: 5999 }
  expect studio.kiln
    == Kiln { scale: :fahrenheit, room: 50, max_temp: 2300, max_rate: 600, max_cooling: 150 }
}

test "max_rate limits cooling too, unless that has its own limit" {
  expect Studio.parse(kiln_line + "controller steps=8").kiln
    == Kiln { scale: :celsius, room: 20, max_temp: 1260, max_rate: 300, max_cooling: 300 }
}

expect complaint("") == (none, "there's no kiln line")
expect complaint(kiln_line) == (none, "there's no controller line")
expect complaint(kiln_line + kiln_line) == (2, "there's already a kiln line")
expect complaint("kiln") == (1, "scale is missing")
expect complaint(kiln_line + "controller steps=0") == (2, "steps=0 should be at least 1")
expect complaint("oven scale=C").1.starts_with("a line should start with one of: kiln, controller")

test "a record has to cover some temperatures" {
  expect complaint(kiln_line + "controller steps=8\nmanaged from=600,to=600,rate=100")
    == (3, "from and to should differ")
}

test "a record may reach max_temp but not pass it, wherever the kiln line stands" {
  (scale, limit) = each(("C", 1260), ("F", 2300))
  kiln = "kiln scale={scale},max_temp={limit},max_rate=300"
  (above, below) = each((kiln, Text("")), (Text(""), kiln))
  (key, other) = each(("from", "to"), ("to", "from"))
  (value, is_refused) = each((limit, false), (limit + 1, true), (9999, true))

  // The record's rate is above max_rate, which is allowed.
  file = "{above}\ncontroller steps=8\nmanaged {key}={value},{other}=600,rate=400\n{below}"
  if is_refused {
    expect complaint(file) == (3, "{key}={value} is above the kiln's limit of {limit}°{scale}")
  } else {
    expect Studio.parse(file) succeeds
  }
}

test "rate_step is written as a rate, and is 1 if it's left out" {
  (key, rate_step) = each(("", 1), (",rate_step=10", 10), (",rate_step=25C/h", 25))
  expect Studio.parse(kiln_line + "controller steps=8{key}").controller.rate_step == rate_step
}

test "a bad rate_step is refused as a bad max_rate is" {
  value = each("", "=", "=0", "=-10", "=2.5", "=10000", "=10F/h", "=10C", "=max")
  for_max_rate = complaint("kiln scale=C,max_temp=1260,max_rate{value}").1
  expect for_max_rate.starts_with("max_rate")
  expect complaint(kiln_line + "controller steps=8,rate_step{value}")
    == (2, for_max_rate.replace("max_rate", "rate_step"))
}
