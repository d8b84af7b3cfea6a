// Reads a plan, which has one `word: value` on each line. README.md describes the format.
import unicode
import ./plan {
  Change, Changes, Course, Length, Lineup, Person, Plan, Position, Speed, Speeds, Stretch, Time,
  are_starts, are_stations, is_whole_crew,
}
import ./quantity { nanometers_per_millimeter }

// `line` is none if the mistake is something that the plan lacks.
pub data Mistake { line: Int?, message: Text }

type Word =
  | route
  | time
  | handover
  | fill
  | pour
  | slow
  | person
  | lineup
  | change
  | stations
  | start

data Entry { line: Int, word: Word, value: Str }

fn Entry.mistake(self, message: Str) -> Mistake { Mistake { line: @line, message } }

fn Entry.parts(self) -> List<Str> { @value.split(',').map(part => unicode.trim(part)) }

pub fn parse(text: Str) -> Plan {
  claim if succeeds { result.has_whole_lineups() }

  entries = read_entries(text)
  length = read_length(required(entries, :route))
  var course = Course {
    length,
    stretches: entries
      .filter(entry => entry.word is :slow)
      .map(entry => read_stretch(entry, length)),
    handover: read_time(required(entries, :handover)),
    fill: if single(entries, :fill) is some(entry) { read_time(entry) } else { 0 },
    pour: if single(entries, :pour) is some(entry) { read_time(entry) } else { 0 },
  }

  time = read_run_time(required(entries, :time))
  crew = read_crew(entries)
  lineups = entries.filter(entry => entry.word is :lineup).map(entry => read_lineup(entry, crew))
  course.changes = read_changes(entries, crew, time)
  if single(entries, :start) is some(entry) {
    course.starts = read_starts(entry, length, crew.size)
  }

  stations = entries
    .filter(entry => entry.word is :stations)
    .map(entry => read_stations(entry, length, crew.size))
  Plan { course, crew, time, lineups, stations }
}

fn read_entries(text: Str) -> List<Entry> {
  var entries = List<Entry>()
  for index, line in text.trim_prefix("\u{feff}").lines() {
    (content, _comment) = line.cut('#')
    if content.is_blank() { continue }
    (label, rest) = content.cut(':')
    (some(word), some(value)) = (Word.from_name(label.trim().lower_ascii()), rest) else {
      words = Word.all.map(each => "{each.name}:").join(" ")
      fail Mistake { line: index + 1, message: "a line begins with one of {words}" }
    }

    entries.push(Entry { line: index + 1, word, value: value.trim() })
  }

  entries
}

fn single(entries: [Entry], word: Word) -> Entry? {
  found = entries.filter(entry => entry.word == word)
  if found.get(1) is some(second) { fail second.mistake("there's already a {word.name}: line") }
  found.first()
}

fn required(entries: [Entry], word: Word) -> Entry { single(entries, word) else fail missing(word) }

fn missing(word: Word) -> Mistake {
  Mistake { line: none, message: "the plan needs a {word.name}: line" }
}

fn read_length(entry: Entry) -> Length {
  if quantity.read_position(entry.value) is some(end) and Length.of(end) is some(length) {
    return length
  }

  fail entry.mistake("expected a length from 1 m to 10000 m")
}

fn read_time(entry: Entry) -> Time {
  quantity.read_time(entry.value)
    else fail entry.mistake("expected a time of up to 24 h, such as 1.5 s or 10 min")
}

fn read_run_time(entry: Entry) -> Time {
  time = read_time(entry)
  if time == 0 { fail entry.mistake("the time has to be more than 0 s") }
  time
}

fn read_name(entry: Entry, name: Str) -> Text {
  if name.is_empty() { fail entry.mistake("the name is missing") }
  if name.chars.any(char => char.is_unsafe_to_print()) {
    fail entry.mistake("a name can't hold a tab or another control character")
  }

  name
}

fn read_stretch(entry: Entry, length: Length) -> Stretch {
  usage = entry.mistake("expected a line like slow: stairs, 20 m to 28 m, 50%")
  [name, span, share] = entry.parts() else fail usage
  (start, some(end)) = span.cut_text("to") else fail usage
  from = read_place(entry, start, length)
  to = read_place(entry, end, length)
  if from >= to { fail entry.mistake("a stretch has to end after it starts") }
  percent = quantity.read_percent(share) else fail entry.mistake(
    "expected the share of speed that's kept, a whole number from 1% to 100%"
  )
  Stretch { name: read_name(entry, name), from, to, percent }
}

fn read_place(entry: Entry, text: Str, length: Length) -> Position {
  if quantity.read_position(text.trim()) is some(at) and at <= length { return at }
  fail entry.mistake("expected a place on the route, from 0 m to {quantity.distance_text(length)}")
}

fn read_crew(entries: [Entry]) -> Lineup {
  claim if succeeds { result.all_distinct(person => person) }

  var crew = List<Person>(), names = Set<Text>()
  for entry in entries.filter(each => each.word is :person) {
    invariant every member in crew { names.has(unicode.name_key(member.name)) }

    person = read_person(entry)
    if not names.add(unicode.name_key(person.name)) {
      fail entry.mistake("there's already someone called {person.name}")
    }

    crew.push(person)
  }

  if crew.is_empty() { fail missing(:person) }
  crew
}

fn read_person(entry: Entry) -> Person {
  usage = entry.mistake("expected a line like person: Ana, loaded 0.8 m/s, empty 1.4 m/s")
  [name, first, second] = entry.parts() else fail usage
  known_as = read_name(entry, name)
  Speeds { loaded, empty } = read_speeds(entry, first, second, usage)
  Person { name: known_as, loaded, empty }
}

fn read_speeds(entry: Entry, first: Str, second: Str, usage: Mistake) -> Speeds {
  Speeds {
    loaded: read_speed(entry, first.strip_prefix("loaded") else fail usage),
    empty: read_speed(entry, second.strip_prefix("empty") else fail usage),
  }
}

fn read_speed(entry: Entry, text: Str) -> Speed {
  quantity.read_speed(text) else fail entry.mistake("expected a speed from 0.01 m/s to 10 m/s")
}

fn find_person(entry: Entry, text: Str, crew: [Person]) -> Person {
  name = read_name(entry, text)
  crew.first_where(each => unicode.name_key(each.name) == unicode.name_key(name))
    else fail entry.mistake("nobody is called {name}")
}

fn read_lineup(entry: Entry, crew: [Person]) -> Lineup {
  proved require crew.all_distinct(person => person)
  claim if succeeds { is_whole_crew(result, crew) }

  var lineup = List<Person>()
  for part in entry.parts() {
    invariant lineup.all_distinct(person => person)
    invariant every person in lineup { crew.has(person) }

    person = find_person(entry, part, crew)
    if lineup.has(person) { fail entry.mistake("{person.name} is in this lineup twice") }
    lineup.push(person)
  }

  if crew.first_where(person => not lineup.has(person)) is some(absent) {
    fail entry.mistake("this lineup leaves out {absent.name}")
  }

  lineup
}

fn read_changes(entries: [Entry], crew: [Person], end: Time) -> Changes {
  var changes = List<Change>(), seen = Set<(Time, Person)>()
  for entry in entries.filter(each => each.word is :change) {
    change = read_change(entry, crew, end)
    if not seen.add((change.time, change.person)) {
      fail entry.mistake(
        "{change.person.name} already changes at {quantity.time_text(change.time)}"
      )
    }

    changes.push(change)
  }

  changes.sorted_by(change => change.time)
}

fn read_change(entry: Entry, crew: [Person], end: Time) -> Change {
  usage = entry.mistake("expected a line like change: 20 min, Ana, loaded 0.4 m/s, empty 1 m/s")
  [when, name, first, second] = entry.parts() else fail usage
  Change {
    time: read_change_time(entry, when, end),
    person: find_person(entry, name, crew),
    speeds: read_speeds(entry, first, second, usage),
  }
}

fn read_change_time(entry: Entry, text: Str, end: Time) -> Time {
  if quantity.read_time(text) is some(time) and time % 1000 == 0 and 0 < time < end { return time }
  fail entry.mistake(
    "expected a time in whole seconds, after 0 s and before {quantity.time_text(end)}"
  )
}

fn read_starts(entry: Entry, length: Length, crew_size: Int) -> List<Position> {
  places = entry.parts().map(part => read_place(entry, part, length))
  if places.size != crew_size {
    fail entry.mistake("expected {crew_size.with_noun("place", "places")}, one for each person")
  }

  if not are_starts(places, length, crew_size) {
    fail entry.mistake("no starting place can be less than the one before")
  }

  places
}

fn read_stations(entry: Entry, length: Length, crew_size: Int) -> List<Position> {
  if crew_size == 1 { fail entry.mistake("a crew of one can't have stations") }
  if entry.value == "even" { return even_stations(entry, length, crew_size) }

  places = entry.parts().map(
    part => quantity.read_position(part)
      else fail entry.mistake("expected a line like stations: 5 m, 12 m, or stations: even")
  )
  if places.size != crew_size - 1 {
    count = (crew_size - 1).with_noun("place", "places")
    fail entry.mistake("expected {count}, one for each pair of neighbors")
  }

  if not are_stations(places, length, crew_size) {
    end = quantity.distance_text(length)
    fail entry.mistake("each station has to be past the one before, after 0 m and before {end}")
  }

  places
}

fn even_stations(entry: Entry, length: Length, crew_size: Int) -> List<Position> {
  millimeters = length / nanometers_per_millimeter
  if crew_size > millimeters {
    fail entry.mistake("the route is too short to give everyone a leg")
  }

  List.filled_by(
    crew_size - 1,
    i => Position(millimeters * (i + 1) / crew_size * nanometers_per_millimeter),
  )
}
