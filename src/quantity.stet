// Reads and writes numbers with their units. Each reader returns none for a wrong unit, and for a
// number that's malformed or out of range.
import ./plan { Percent, Position, Speed, Speeds, Time, nanometers_per_meter }

type Thousandths = Decimal(3)

// The ninth decimal of a meter is a nanometer.
pub type Decimals = Int where 1 <= it <= 9

pub const nanometers_per_millimeter = nanometers_per_meter / 1000

// Reads a number such as "1.25 m" as 1250.
fn thousandths(text: Str, unit: Str) -> Int? {
  number = try text.strip_suffix(unit)
  (try Thousandths.read(number.trim())).units
}

pub fn read_position(text: Str) -> Position? {
  millimeters = try thousandths(text, "m")
  Position.of(try millimeters.checked_mul(nanometers_per_millimeter))
}

pub fn read_speed(text: Str) -> Speed? { Speed.of(try thousandths(text, "m/s")) }

pub fn read_percent(text: Str) -> Percent? {
  number = try text.strip_suffix("%")
  Percent.of(try number.trim().to_int())
}

pub fn read_time(text: Str) -> Time? {
  for (unit, seconds) in [("s", 1), ("min", 60), ("h", 3600)] {
    if thousandths(text, unit) is some(count) { return Time.of(try count.checked_mul(seconds)) }
  }

  none
}

fn plain(count: Int) -> Text { Thousandths.units(count).text().without_trailing_zeros() }

// A distance as it was entered.
pub fn distance_text(at: Position, before_unit: Str = " ") -> Text {
  "{plain(at / nanometers_per_millimeter)}{before_unit}m"
}

// A distance that was measured.
pub fn rounded_distance_text(at: Position, decimals: Decimals = 1) -> Text {
  "{(F64(at) / F64(nanometers_per_meter)).to_fixed(decimals)} m"
}

// Two different distances, with as many decimals as it takes to tell them apart.
pub fn distinct_distance_texts(a: Position, b: Position) -> (Text, Text) {
  require a != b

  var decimals: Decimals = 1
  while rounded_distance_text(a, decimals) == rounded_distance_text(b, decimals) { decimals += 1 }
  (rounded_distance_text(a, decimals), rounded_distance_text(b, decimals))
}

pub fn speeds_text(speeds: Speeds) -> Text {
  "loaded {plain(speeds.loaded)} m/s, empty {plain(speeds.empty)} m/s"
}

// A stopwatch's reading, such as 4:05, in whole seconds.
pub fn clock_text(time: Time) -> Text {
  seconds = time / 1000
  if seconds < 3600 { return "{seconds / 60}:{(seconds % 60).zero_pad(2)}" }
  "{seconds / 3600}:{(seconds / 60 % 60).zero_pad(2)}:{(seconds % 60).zero_pad(2)}"
}

pub fn time_text(time: Time) -> Text {
  if time > 0 and time % 3_600_000 == 0 { return "{time / 3_600_000} h" }
  if time > 0 and time % 60_000 == 0 { return "{time / 60_000} min" }
  "{plain(time)} s"
}

expect read_position("1.25m") == 1_250_000_000
expect read_position(each("1.25", "-1 m", "10000.001 m", "0.0001 m", "9000000000000000 m")) is none
expect read_speed("0.8 m/s") == 800
expect read_speed(each("0 m/s", "11 m/s", "3 km/h", "NaN m/s")) is none
expect read_percent("50 %") == 50
expect read_percent(each("0%", "101%", "0.5")) is none
expect read_time(each("5400 s", "90min", "1.5 h")) == 5_400_000
expect read_time(each("10", "10 m", "5 ms", "25 h", "-1 s", "9000000000000000 h")) is none
expect time_text(90_500) == "90.5 s"
expect clock_text(245_999) == "4:05" and clock_text(3_723_000) == "1:02:03"

test "a time reads back as it was written" (time: Time) {
  expect read_time(time_text(time)) == time
}
