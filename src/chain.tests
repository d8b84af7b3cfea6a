import ./plan { Stretch }
import ./samples { Walk, change, meters, walker, walkers }

fn last_handover(chain: Chain, giver: Size) -> Position {
  handover = chain.handovers.last_where(each => each.giver == giver) else panic("there was none")
  handover.at
}

fn is_within_a_centimeter(a: Int, b: Int) -> Bool { (a - b).abs() <= meters(1) / 100 }

test "someone alone fills, carries, pours and walks back" {
  course = Course { length: meters(10), fill: 2000, pour: 3000 }
  lineup = [walker(1000, 2000)]
  expect run(course, lineup, 1999).filled == 0
  expect run(course, lineup, 2000).carried() == 1
  expect run(course, lineup, 14_999).emptied == 0
  expect run(course, lineup, 15_000).emptied == 1
  expect run(course, lineup, 34_999).emptied == 1
  expect run(course, lineup, 35_000).emptied == 2
}

test "a slow stretch slows both directions, and the slowest of two counts" {
  stairs = Stretch { name: "stairs", from: meters(2), to: meters(6), percent: 50 }
  ice = Stretch { name: "ice", from: meters(4), to: meters(5), percent: 25 }
  course = Course { length: meters(10), stretches: [ice, stairs], fill: 1000, pour: 1000 }
  lineup = [walker(1000, 2000)]

  // The way out takes 6 + 3 * 2 + 4 = 16 s, and the way back 8 s.
  expect run(course, lineup, 43_999).emptied == 1
  expect run(course, lineup, 44_000).emptied == 2
}

test "a handover stops both people for its whole time" {
  course = Course { length: meters(10), fill: 1000, handover: 2000 }
  lineup = [walker(1000, 1000), walker(1000, 1000)]
  expect run(course, lineup, 2999).workers.map(worker => worker.buckets) == [1, 0]

  after = run(course, lineup, 3000)
  expect after.workers.map(worker => (worker.at, worker.buckets)) == [(0, 0), (0, 1)]
  expect after.handovers == [Handover { giver: 0, at: 0, time: 3000 }]
}

test "a fast carrier has to follow a slow one" {
  course = Course { length: meters(100), fill: 1000, handover: 1000 }
  chain = run(course, [walker(3000, 3000), walker(1000, 1000)], 22_000)
  expect chain.workers.map(worker => worker.at) == [meters(20), meters(20)]

  // One waited 1 s for the first bucket, and the other caught up at 3.5 s.
  expect chain.held_up == 1000 + 18_500
}

// At these speeds, the last stride to each end is a short one.
test "reaching an end of the route isn't being held up" {
  expect run(Course { length: meters(1) }, [walker(7000, 7000)], 600_000).held_up == 0
}

// Once a chain is in balance, each person's round trip takes the same time. So each one covers a
// share of the route that's in proportion to 1 / (1 / loaded + 1 / empty): here 1, 2 and 3.
test "slowest first settles where the theory of bucket brigades says" {
  lineup = [walker(500, 2000), walker(1000, 4000), walker(1500, 6000)]
  chain = run(Course { length: meters(12) }, lineup, 200_000)
  expect is_within_a_centimeter(last_handover(chain, 0), meters(2))
  expect is_within_a_centimeter(last_handover(chain, 1), meters(6))

  // A round trip takes 5 s, and the first bucket arrives after 8 s.
  expect chain.emptied == 39
}

test "a change takes effect in mid-walk, and a stretch slows the new speed too" {
  ana = walker(1000, 2000)
  mud = Stretch { name: "mud", from: meters(5), to: meters(9), percent: 50 }
  changes = [change(4000, ana, 500, 1000)]
  course = Course { length: meters(10), stretches: [mud], fill: 1000, changes }
  (time, place) = each((4000, 3), (6000, 4), (8000, 5), (12_000, 6))
  expect run(course, [ana], time).workers[0].at == meters(place)
}

test "a job that's under way at a change ends on time" {
  ana = walker(1000, 2000)
  course = Course { length: meters(10), fill: 2000, changes: [change(1000, ana, 10, 10)] }
  expect run(course, [ana], 1999).filled == 0 and run(course, [ana], 2000).filled == 1
}

type Crew = List<(Walk, Walk)> where 1 <= it.size <= 5
type Second = Int where 1 <= it < 60

test "a change alters nothing before its time" (
  crew: Crew,
  who: u8,
  second: Second,
  speeds: Speeds,
) {
  lineup = walkers(crew)
  plain = Course { length: meters(6), handover: 500, fill: 700, pour: 300 }
  time = second * 1000
  changes = [change(time, lineup[Int(who) % lineup.size], speeds.loaded, speeds.empty)]
  course = Course { ..plain, changes }
  expect Chain { ..run(course, lineup, time), course: plain } == run(plain, lineup, time)
  expect run(course, lineup, 60_000).handovers.filter(handover => handover.time <= time)
    == run(plain, lineup, time).handovers
}

// Ben waits 3 s for the first bucket. Ana is back with the next at 9 s, and he isn't until 21 s.
test "whoever reaches a station first waits there, and is held up" {
  course = Course {
    length: meters(10),
    stations: [meters(2)],
    handover: 1000,
    fill: 1000,
    pour: 1000,
  }

  lineup = [walker(1000, 1000), walker(1000, 1000)]
  expect run(course, lineup, 0).workers.map(worker => worker.at) == [0, meters(2)]

  chain = run(course, lineup, 22_000)
  expect chain.held_up == 3000 + 12_000
  expect chain.handovers.map(handover => (handover.at, handover.time))
    == [(meters(2), 4000), (meters(2), 22_000)]
}

test "waiting at a station takes one step, however long it lasts" {
  var chain = Chain(Course { length: meters(10), stations: [meters(2)] }, [
    walker(1000, 1000),
    walker(10, 10),
  ])
  var steps = 0
  while chain.now < 3_600_000 {
    chain.step(3_600_000)
    steps += 1
  }

  expect chain.emptied == 2 and steps < 50
}

test "the first person has to walk back to the source before filling" {
  course = Course { length: meters(10), fill: 2000, starts: [meters(6)] }
  lineup = [walker(1000, 2000)]
  expect run(course, lineup, 1000).workers[0].at == meters(4)
  expect run(course, lineup, 4999).filled == 0 and run(course, lineup, 5000).filled == 1
}

test "of two who start at one place, the faster is held up only if they're second" {
  (slow, fast) = (walker(1000, 1000), walker(2000, 2000))
  course = Course { length: meters(10), starts: [meters(10), meters(10)] }
  (blocked, free) = (run(course, [slow, fast], 3000), run(course, [fast, slow], 3000))
  expect blocked.workers.map(worker => worker.at) == [meters(7), meters(7)]
  expect free.workers.map(worker => worker.at) == [meters(4), meters(7)]
  expect (blocked.held_up, free.held_up) == (3000, 0)
}

test "with stations, only those whose place is outside their leg start elsewhere" {
  (wanted, expected) = each(
    ([4, 9, 19], [4, 9, 19]),
    ([5, 5, 11], [5, 5, 11]),
    ([0, 15, 20], [0, 11, 20]),
    ([0, 0, 0], [0, 5, 11]),
    ([20, 20, 20], [5, 11, 20]),
  )
  starts = wanted.map(place => Position(meters(place)))
  course = Course { length: meters(20), stations: [meters(5), meters(11)], starts }
  chain = Chain(course, List.filled(3, walker(1000, 1000)))
  expect chain.workers.map(worker => Int(worker.at)) == expected.map(meters)
}
