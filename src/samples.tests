// Helpers that several test files share.
import ./plan { Change, Person, Speed, Speeds, Time, nanometers_per_meter }

pub fn meters(count: Int) -> Int { count * nanometers_per_meter }

pub fn walker(loaded: Speed, empty: Speed) -> Person {
  Person { name: "{loaded}/{empty}", loaded, empty }
}

pub fn change(time: Time, person: Person, loaded: Speed, empty: Speed) -> Change {
  Change { time, person, speeds: Speeds { loaded, empty } }
}

const crowded_files = embed "../test/crowded/"
const compared_files = embed "../test/compared/"
const scattered_files = embed "../test/scattered/"
const classroom_files = embed "../test/classroom/"

// A plan whose picture has little room for its labels, or that plan's report.
pub fn crowded(file: Str) -> Text {
  (_, bytes) = crowded_files.first_where(each => each.0 == file) else panic("there's no {file}")
  bytes.utf8_lossy()
}

// A plan with changes or stations, or that plan's report.
pub fn compared(file: Str) -> Text {
  (_, bytes) = compared_files.first_where(each => each.0 == file) else panic("there's no {file}")
  bytes.utf8_lossy()
}

// A plan with starting places, or that plan's report.
pub fn scattered(file: Str) -> Text {
  (_, bytes) = scattered_files.first_where(each => each.0 == file) else panic("there's no {file}")
  bytes.utf8_lossy()
}

// A plan whose report or picture could easily mislead a class, or that plan's report.
pub fn classroom(file: Str) -> Text {
  (_, bytes) = classroom_files.first_where(each => each.0 == file) else panic("there's no {file}")
  bytes.utf8_lossy()
}
