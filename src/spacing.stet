// Keeps a row of things apart along a line, such as a lane's figures or the labels beside a chart.

// Where the middle of something may be, in pixels.
pub data Range { low: F64, high: F64 }

pub const anywhere = Range { low: -F64.infinity(), high: F64.infinity() }

pub fn Range.nearest(self, place: F64) -> F64 { min(max(place, @low), @high) }

pub fn Range.within(self, other: Range) -> Range {
  Range { low: max(@low, other.low), high: min(@high, other.high) }
}

// Where the one at i in a row of `count` leaves enough of this range for the others, `gap` apart.
pub fn Range.leaving_room(self, i: Size, count: Int, gap: F64) -> Range {
  Range { low: @low + gap * F64(i), high: @high - gap * F64(count - 1 - i) }
}

// Moves places that are in order at least `gap` apart, inside a range that has room for them. Each
// is the average of pushing the crowd one way and pushing it the other.
pub fn spread(places: [F64], gap: F64, range: Range) -> List<F64> {
  count = places.size
  var up = copy places, down = copy places
  for i in 1..count { up[i] = max(up[i], up[i - 1] + gap) }
  for i in reverse 1..count { down[i - 1] = min(down[i - 1], down[i] - gap) }
  List.filled_by(count, i => range.leaving_room(i, count, gap).nearest((down[i] + up[i]) / 2.0))
}

test "places that meet move apart evenly, unless an end of the range is in the way" {
  (places, expected): (List<F64>, List<F64>) = each(
    ([200.0, 400.0, 400.0, 700.0], [200.0, 390.0, 410.0, 700.0]),
    ([120.0, 120.0, 880.0, 880.0], [120.0, 140.0, 860.0, 880.0]),
  )
  expect spread(places, 20.0, Range { low: 120.0, high: 880.0 }) == expected
}
