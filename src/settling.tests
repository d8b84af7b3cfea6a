import ./plan { Course, Person, max_time }
import ./samples { meters, walker }

// One handover a second, from 0 s.
fn judge_places(places: [Position], crew_size: Int = 2) -> Point {
  handovers = List.filled_by(places.size, i => Handover { giver: 0, at: places[i], time: i * 1000 })
  judge(handovers, crew_size, 10)
}

expect judge_places([50, 50, 50, 50]) == :too_few
expect judge_places([50, 50, 50, 50, 50]) == :settled(50, 0)
expect judge_places([0, 90, 45, 55, 48, 51, 50]) == :settled(50, 2000)
expect judge_places([0, 90, 44, 55, 48, 51, 50]) == :moving(44, 55)

test "a large crew's point is judged on as many handovers as there are people" {
  calm = List.filled(7, Position(50))
  expect judge_places(calm, crew_size: 8) == :too_few
  expect judge_places([Position(0)] + calm, crew_size: 8) == :moving(0, 50)
  expect judge_places([Position(0), 50] + calm, crew_size: 8) == :settled(50, 1000)
}

test "a brief calm at the end of a long run isn't settling" {
  swings = List.filled_by(35, i => Position(i % 2 * 100))
  expect judge_places(swings + [50, 50, 50, 50, 50]) == :moving(0, 100)
}

test "exactly the last quarter of a long run is judged" {
  expect judge_places(List.filled(30, Position(0)) + List.filled(10, Position(50)))
    == :settled(50, 30_000)
  expect judge_places(List.filled(31, Position(0)) + List.filled(9, Position(50))) == :moving(0, 50)
}

expect balance([:settled(5, 7000), :settled(9, 3000)]) == :settled(7000)
expect balance([:settled(5, 7000), :moving(6, 90)]) == :moving
expect balance([:moving(6, 90), :too_few]) == :too_few

fn points_after_an_hour(lineup: [Person]) -> List<Point> {
  var chain = Chain(Course { length: meters(30), handover: 1000 }, lineup)
  chain.run_until(3_600_000)
  points_between(chain, 0, chain.now)
}

test "two people settle with the slower one first, and not with the faster one first" {
  (slow, fast) = (walker(800, 2000), walker(1000, 2000))
  expect balance(points_after_an_hour([slow, fast])) is :settled(_)
  expect balance(points_after_an_hour([fast, slow])) == :moving
}

expect balance(points_after_an_hour([walker(800, 2000)])) == :alone

type Pace = Int where 500 <= it <= 2000
type Bunch = List<Pace> where 2 <= it.size <= 14
type Job = Int where 0 <= it <= 1000

// When nobody can get away from the person behind, the crew goes up and down the route together,
// and every pair hands over near both of its ends. The run could be stopped after any step.
test "a crew that travels in a bunch has no settled point, whenever it's stopped" (
  loaded: Bunch,
  empty: Pace,
  jobs: (Job, Job, Job),
) {
  course = Course { length: meters(500), handover: jobs.0, fill: jobs.1, pour: jobs.2 }
  var chain = Chain(course, loaded.sorted().reversed().map(speed => walker(speed, empty)))
  while chain.emptied < 5 * loaded.size {
    judged = chain.handovers.size
    chain.step(max_time)
    if chain.handovers.size == judged { continue }
    for point in points_between(chain, 0, chain.now) { expect point is not :settled(_, _) }
  }
}
