import ./chain { Chain }
import ./plan { Position }
import ./samples { meters, walker }
import ./viewer

// Where people at these spots are drawn, in pixels from the source. A meter is a pixel, and a
// figure is 26 wide.
fn drawn_at(spots: [Int], stations: [Int]) -> List<F64> {
  course = Course {
    length: meters(viewer.route_pixels),
    stations: stations.map(at => Position(meters(at))),
    starts: spots.map(at => Position(meters(at))),
  }

  workers = Chain(course, List.filled(spots.size, walker(1000, 1000))).workers
  Placement(course, spots.size).figures(workers).map(x => x - viewer.route_left)
}

test "someone who waits at a post doesn't push away the neighbor who comes to meet them" {
  expect drawn_at([400, 415], stations: [400]) == [387.0, 415.0]
}

test "people who meet stand on either side of the spot" {
  expect drawn_at([400, 400], stations: []) == [387.0, 413.0]
}

// Spreading alone would put the fourth at 439, past the post at 432.
test "a figure that short legs push past its post is brought back, and they give way" {
  expect drawn_at([398, 400, 402, 402, 700], stations: [398, 400, 402, 432])
    == [341.0, 367.0, 393.0, 419.0, 700.0]
}

test "a leg that's exactly a figure wide isn't short, but leaves no room to walk" {
  (width, place, is_short) = each((25, 12.5, true), (26, 13.0, false), (27, 0.0, false))
  expect drawn_at([0, 700], stations: [width])[0] == place
  expect has_short_leg(Course { length: meters(viewer.route_pixels), stations: [meters(width)] })
    == is_short
}
