import ./plan { Stretch }
import ./samples { meters }

fn slow(from: Int, to: Int, percent: Percent) -> Stretch {
  Stretch { name: "stairs", from: meters(from), to: meters(to), percent }
}

// The legs count as 8 m, 20 m, 12 m and 19 m.
test "a stretch counts in each leg that it crosses, and of two that overlap, the slower counts" {
  stretches = [slow(8, 20, 50), slow(10, 12, 25)]
  course = Course { length: meters(43), stretches, stations: [meters(8), meters(16), meters(24)] }
  expect shortest_first(course) == [0, 2, 3, 1]
}

// Each leg has a meter at every percentage. They're in opposite orders, so floats would differ.
test "equal legs go from the source, and a nanometer tells them apart" {
  (shift, expected): (Int, List<Int>) = each((-1, [0, 1]), (0, [0, 1]), (1, [1, 0]))
  var stretches = List<Stretch>()
  for i in 0..100 {
    stretches += [slow(i, i + 1, i + 1), slow(199 - i, 200 - i, i + 1)]
  }

  course = Course { length: meters(200), stretches, stations: [meters(100) + shift] }
  expect shortest_first(course) == expected
}

test "a meter at 3% is exactly as long as three at 9%" {
  (station, first, second) = each((1, 3, 9), (3, 9, 3))
  stretches = [slow(0, station, first), slow(station, 4, second)]
  expect shortest_first(Course { length: meters(4), stretches, stations: [meters(station)] })
    == [0, 1]
}
