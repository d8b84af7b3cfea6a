// Helpers that several test files share.
import ./plan { Change, Changes, Lineup, Person, Speed, Speeds, Time, nanometers_per_meter }

pub fn meters(count: Int) -> Int { count * nanometers_per_meter }

pub fn walker(loaded: Speed, empty: Speed) -> Person {
  Person { name: "{loaded}/{empty}", loaded, empty }
}

// Any pace from a crawl to a jog.
pub type Walk = Int where 300 <= it <= 3000

// Someone for each pair of loaded and empty speeds.
pub fn walkers(speeds: [(Walk, Walk)]) -> Lineup {
  speeds.map(((loaded, empty)) => walker(loaded, empty))
}

pub fn change(time: Time, person: Person, loaded: Speed, empty: Speed) -> Change {
  Change { time, person, speeds: Speeds { loaded, empty } }
}

// Makes changes from drawn numbers, which say when each comes, who changes and to what. Each test
// has its own range for the first of those, and says what time it stands for.
pub fn drawn_changes<When>(
  drawn: [(When, u8, Speeds)],
  lineup: [Person],
  time_of: fn(When) -> Time,
) -> Changes {
  changes = drawn.map(((when, who, speeds)) => {
    Change { time: time_of(when), person: lineup[Int(who) % lineup.size], speeds }
  })

  changes.sorted_by(each => each.time)
}

// Each plan's name begins with its subject, and its report is beside it.
const saved_files = embed "../test/plans/"

fn saved_file(file: Str) -> Text {
  (_, bytes) = saved_files.first_where(each => each.0 == file) else panic("there's no {file}")
  bytes.utf8_lossy()
}

pub fn saved_plan(name: Str) -> Text { saved_file("{name}.plan") }
pub fn saved_report(name: Str) -> Text { saved_file("{name}.report") }

pub fn saved_plan_names() -> List<Text> {
  saved_files.filter_map(file => file.0.strip_suffix(".plan").map(name => "{name}"))
}
