import ./samples { change, meters }

const smallest = "route: 30 m\ntime: 1 min\nhandover: 2 s\nperson: Ana, loaded 1 m/s, empty 2 m/s\n"

const everything = """
  # The lines can come in any order.
  start: 0.125m, 30 m
  lineup: zoë lee, Ana
  change: 5 min, zoë lee, loaded 0.5 m/s, empty 1 m/s
  change: 300 s, Ana, loaded 0.6 m/s, empty 1.1 m/s
  change: 0.5 min, Ana, loaded 0.7 m/s, empty 1.2 m/s
  Route: 30 m   # to the tank
  slow: stairs, 10 m to 12.5 m, 40%
  time: 10 min
  handover: 1.5 s
  fill: 3 s
  pour: 2 s
  stations: 29.999 m
  stations: even

  person: Ana, loaded 0.8 m/s, empty 1.4 m/s
  person: Zoë Lee, loaded 1m/s, empty 2m/s
  """

test "every kind of line is read" {
  ana = Person { name: "Ana", loaded: 800, empty: 1400 }
  zoe = Person { name: "Zoë Lee", loaded: 1000, empty: 2000 }
  stairs = Stretch { name: "stairs", from: meters(10), to: meters(25) / 2, percent: 40 }
  course = Course {
    length: meters(30),
    stretches: [stairs],
    handover: 1500,
    fill: 3000,
    pour: 2000,
    changes: [
      change(30_000, ana, 700, 1200),
      change(300_000, zoe, 500, 1000),
      change(300_000, ana, 600, 1100),
    ],
    starts: [125_000_000, meters(30)],
  }

  expect parse(everything) == Plan {
    course,
    crew: [ana, zoe],
    time: 600_000,
    lineups: [[zoe, ana]],
    stations: [[29_999_000_000], [meters(15)]],
  }
}

test "a plan that was saved on Windows reads the same" {
  expect parse("\u{feff}" + smallest.replace("\n", "\r\n")) == parse(smallest)
}

test "a wrong line is refused, with its number and the reason" {
  (line, reason) = each(
    ("speed: 3", "a line begins with one of route: time:"),
    ("route 3 m", "a line begins with"),
    ("route: 3 m", "already a route: line"),
    ("fill: 3", "expected a time"),
    ("slow: mud, 3 m, 50%", "expected a line like slow:"),
    ("slow: mud, 3 m to 31 m, 50%", "from 0 m to 30 m"),
    ("slow: mud, 3 m to 3 m, 50%", "end after it starts"),
    ("slow: mud, 3 m to 4 m, 0%", "from 1% to 100%"),
    ("person: Ben, 1 m/s, 2 m/s", "expected a line like person:"),
    ("person: Ben, loaded 0 m/s, empty 2 m/s", "expected a speed"),
    ("person: , loaded 1 m/s, empty 2 m/s", "name is missing"),
    ("person: B\u{1b}n, loaded 1 m/s, empty 2 m/s", "control character"),
    ("person: ANA, loaded 1 m/s, empty 2 m/s", "already someone called ANA"),
    ("lineup: Ana, Ben", "nobody is called Ben"),
    ("lineup: Ana, ana", "Ana is in this lineup twice"),
    ("lineup: Ana\nperson: Ben, loaded 1 m/s, empty 2 m/s", "leaves out Ben"),
    ("change: 5 s, Ana, loaded 1 m/s", "expected a line like change:"),
    ("change: 5 s, Ana, 1 m/s, 2 m/s", "expected a line like change:"),
    ("change: 0 s, Ana, loaded 1 m/s, empty 2 m/s", "after 0 s and before 1 min"),
    ("change: 60 s, Ana, loaded 1 m/s, empty 2 m/s", "after 0 s and before 1 min"),
    ("change: 1.5 s, Ana, loaded 1 m/s, empty 2 m/s", "in whole seconds"),
    ("change: soon, Ana, loaded 1 m/s, empty 2 m/s", "expected a time"),
    ("change: 5 s, Ben, loaded 1 m/s, empty 2 m/s", "nobody is called Ben"),
    ("change: 5 s, Ana, loaded 1 m/s, empty 11 m/s", "expected a speed"),
    ("stations: even", "a crew of one can't have stations"),
    ("stations: 5 m", "a crew of one can't have stations"),
  )
  _ = parse(smallest + line) catch mistake {
    expect mistake.line == 5
    expect mistake.message.contains(reason)
    return
  }

  expect false
}

test "a plan needs a route, a time, a handover time and a person" {
  word = each("route", "time", "handover", "person")
  _ = parse(smallest.replace(word, "#")) catch mistake {
    expect mistake == Mistake { line: none, message: "the plan needs a {word}: line" }
    return
  }

  expect false
}

expect parse(smallest.replace("30 m", "0.5 m")) fails Mistake { line: 1, .. }
expect parse(smallest.replace("1 min", "0 min")) fails Mistake { line: 2, .. }

test "a damaged plan is read or refused, and never panics" (position: u16, new_byte: u8?) {
  var bytes = copy everything.bytes
  index = Int(position) % bytes.size
  if new_byte is some(byte) { bytes[index] = byte } else { bytes.truncate(index) }
  _ = parse(bytes.utf8_lossy()) catch _ { return }
}

fn with_crew(size: Int, route: Str) -> Text {
  people = List.filled_by(size - 1, i => "person: P{i}, loaded 1 m/s, empty 2 m/s\n")
  smallest.replace("30 m", route) + people.join("")
}

test "stations are one for each pair, strictly rising and strictly inside the route" {
  (places, reason) = each(
    ("", "expected a line like stations:"),
    ("5, 9", "expected a line like stations:"),
    ("even, 9 m", "expected a line like stations:"),
    ("5 m", "expected 2 places"),
    ("5 m, 9 m, 12 m", "expected 2 places"),
    ("9 m, 5 m", "past the one before"),
    ("5 m, 5 m", "past the one before"),
    ("0 m, 5 m", "after 0 m"),
    ("5 m, 30 m", "before 30 m"),
    ("5 m, 31 m", "before 30 m"),
  )
  _ = parse(with_crew(3, "30 m") + "stations: {places}") catch mistake {
    expect mistake.line == 7 and mistake.message.contains(reason)
    return
  }

  expect false
}

test "even stations are each rounded down to a millimeter, which has to leave everyone a leg" {
  expect parse(with_crew(3, "20 m") + "stations: even").stations
    == [[6_666_000_000, 13_333_000_000]]
  expect parse(with_crew(1000, "1 m") + "stations: even").stations[0][0] == 1_000_000
  expect parse(with_crew(1001, "1 m") + "stations: even") fails Mistake { line: 1005, .. }
}

test "starting places are given once, one for each person, in order and on the route" {
  (places, line, reason) = each(
    ("", 6, "expected a place"),
    ("5, 9", 6, "expected a place"),
    ("5 m, 9 m,", 6, "expected a place"),
    ("5 m, 9.0001 m", 6, "expected a place"),
    ("-1 m, 9 m", 6, "from 0 m to 30 m"),
    ("5 m, 30.001 m", 6, "from 0 m to 30 m"),
    ("5 m", 6, "expected 2 places"),
    ("5 m, 9 m, 12 m", 6, "expected 2 places"),
    ("9 m, 5 m", 6, "less than the one before"),
    ("5 m, 9 m\nstart: 5 m, 9 m", 7, "already a start: line"),
  )
  _ = parse(with_crew(2, "30 m") + "start: {places}") catch mistake {
    expect mistake.line == line and mistake.message.contains(reason)
    return
  }

  expect false
}
