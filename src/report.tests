import ./plan { Position, max_length, nanometers_per_meter }

// The distances that a line of the report gives, in meters.
fn distances(line: Str) -> List<F64> { line.words().filter_map(word => word.to_float()) }

fn is_near(printed: F64, at: Position) -> Bool {
  (printed - F64(at) / F64(nanometers_per_meter)).abs() <= 0.050001
}

type Start = Int where 0 <= it <= max_length - 90 * nanometers_per_meter
type Digit = Int where 1 <= it <= 9
type Power = Int where 0 <= it <= 10

test "a swing of any size reads as a lower place and a higher one" (
  low: Start,
  digit: Digit,
  power: Power,
) {
  high = low + digit * 10.pow(power)
  [from, to] = distances(point_text(:moving(low, high))) else panic("it gives two places")
  expect from < to and is_near(from, low) and is_near(to, high)
}
