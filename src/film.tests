import ./layout { figure_width }
import ./plan { Position, Stretch }
import ./samples { Walk, meters, walker, walkers }
import ./viewer { route_left, route_pixels, route_right, route_width }

// These two play a track as a browser does.
fn Steps.at(self, time: Time) -> Int {
  key = @keys.last_where(each => each.0 <= time) else panic("a track starts at 0")
  key.1
}

fn Glide.at(self, time: Time) -> F64 {
  next = @keys.find_where(key => key.0 >= time) else panic("a track lasts to the end")
  if next == 0 { return @keys[0].1 }
  (from, to) = (@keys[next - 1], @keys[next])
  from.1 + (to.1 - from.1) * F64(time - from.0) / F64(to.0 - from.0)
}

type Crew = List<(Walk, Walk)> where 1 <= it.size <= 6

test "at any moment, the film shows the chain's counts, and its people in order" (crew: Crew) {
  stairs = Stretch { name: "stairs", from: meters(4), to: meters(6), percent: 50 }
  course = Course { length: meters(12), stretches: [stairs], handover: 700, fill: 900, pour: 400 }
  lineup = walkers(crew)
  film = record(course, lineup, 60_000)

  var chain = Chain(course, lineup)
  for time in 0..=60_000 by 500 {
    chain.run_until(time)
    expect (film.filled.at(time), film.emptied.at(time)) == (chain.filled, chain.emptied)
    expect film.carried.at(time) == chain.filled - chain.emptied
    for i, actor in film.actors {
      expect actor.buckets.at(time) == chain.workers[i].buckets
      if i > 0 {
        expect actor.x.at(time) - film.actors[i - 1].x.at(time) >= figure_width - 0.11
      }

      // At worst, a figure has made room for everyone else.
      true_place = viewer.x_of(chain.workers[i].at, course.length)
      expect (actor.x.at(time) - true_place).abs() <= figure_width * F64(lineup.size - 1) + 0.06
    }
  }

  expect film.handovers == chain.handovers
}

test "a large crew's figures stay in order, and on the route" {
  size = each(15, 40, 100)
  lineup = List.filled_by(size, i => walker(3000 - 20 * i, 1000 + 7 * i))
  film = record(Course { length: meters(5), handover: 100 }, lineup, 20_000)
  for time in 0..=20_000 by 250 {
    places = film.actors.map(actor => actor.x.at(time))
    for i in 1..size { expect places[i - 1] < places[i] }
    expect route_left - 0.06 <= places[0] and places[size - 1] <= route_right + 0.06
  }
}

test "a queue covers as much of the route as README.md says, and never half" {
  (size, percent) = each((2, 3), (4, 10), (12, 38), (14, 44), (15, 47), (1000, 50))
  actors = record(Course { length: meters(30) }, List.filled(size, walker(500, 500)), 1).actors
  share = (actors[size - 1].x.at(0) - actors[0].x.at(0)) / route_width
  expect (100.0 * share).round() == F64(percent) and share < 0.5
}

test "a figure's legs only move while it walks" {
  film = record(Course { length: meters(10), fill: 2000, pour: 3000 }, [walker(1000, 2000)], 21_000)
  expect film.actors[0].is_walking.keys
    == [(0, 0), (2000, 1), (12_000, 0), (15_000, 1), (20_000, 0)]
}

// The post is at 500.
test "a figure keeps to its side of a post, and stands still there while it waits" {
  course = Course { length: meters(10), stations: [meters(5)], fill: 2000, handover: 1000 }
  film = record(course, [walker(1000, 2000), walker(500, 1000)], 60_000)
  for time in 0..=60_000 by 100 {
    expect film.actors[0].x.at(time) <= 487.06 and film.actors[1].x.at(time) >= 512.94
    if time <= 8000 { expect film.actors[1].x.at(time) <= 513.06 }
  }
}

test "with stations, the outer figures still go right up to the tap and the tank" {
  stations: List<Position> = each([meters(5)], [meters(5), meters(5) + 1])
  course = Course { length: meters(10), stations, fill: 2000, pour: 2000 }
  actors = record(course, List.filled(stations.size + 1, walker(1000, 2000)), 20_000).actors
  expect (actors[0].x.at(1000), actors[stations.size].x.at(13_000)) == (route_left, route_right)
}

// Whether a figure can stand in each of these ranges, in order and `gap` apart.
fn can_stand(ranges: [(Int, Int)], gap: Int) -> Bool {
  every j in 0..ranges.size {
    every i in 0..j { ranges[i].0 + (j - i) * gap <= ranges[j].1 }
  }
}

// Legs are in pixels. They're often just over or under a figure wide.
const leg_widths: List<Int> = [1, 4, 13, 19, 20, 25, 26, 27, 39]

type Width = Int where 0 <= it < 9
type Widths = List<Width> where 1 <= it.size <= 19
type Millimeters = Int where 2 <= it <= 30

// The ranges are in pixels times the crew's size, so that they're exact.
test "everyone whose leg has room stays in it, if the crew can then stand apart on the route" (
  widths: Widths,
  long_leg: u8,
  pixel: Millimeters,
) {
  var legs = widths.map(width => leg_widths[width])
  size = legs.size + 1
  legs.insert(Int(long_leg) % size, route_pixels - legs.sum())
  gap = min(26 * size, route_pixels / 2)
  var ranges = List.filled(size, (0, route_pixels * size))
  for i, leg in legs {
    var tighter = copy ranges
    tighter[i] = (legs[..i].sum() * size, legs[..i + 1].sum() * size)
    if leg * size >= gap and can_stand(tighter, gap) { ranges = tighter }
  }

  unit = meters(pixel) / 1000
  stations = List.filled_by(size - 1, i => Position(legs[..i + 1].sum() * unit))
  course = Course { length: route_pixels * unit, stations, handover: 100 }
  film = record(course, List.filled(size, walker(2000, 3000)), 20_000)
  expect film.emptied.last() > 0
  for i, actor in film.actors {
    for (time, x) in actor.x.keys {
      expect F64(ranges[i].0) - 0.001 <= (x - route_left) * F64(size) <= F64(ranges[i].1) + 0.001
      if i > 0 {
        expect x - film.actors[i - 1].x.at(time) >= F64(gap) / F64(size) - 0.06
      }
    }
  }
}
