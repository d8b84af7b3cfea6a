// Helpers that several test files share.
import ./plan { Person, Speed, nanometers_per_meter }

pub fn meters(count: Int) -> Int { count * nanometers_per_meter }

pub fn walker(loaded: Speed, empty: Speed) -> Person {
  Person { name: "{loaded}/{empty}", loaded, empty }
}
