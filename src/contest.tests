import ./lineups
import ./plan { Course, Lineup, Person, Speeds, Stretch }
import ./samples { drawn_changes, meters, walker }

fn contest_of(course: Course, time: Time, orders: [Lineup]) -> Contest {
  plan = Plan { course, crew: orders[0], time }
  Contest(plan, orders.map(lineup => Candidate { lineup, ideas: [] }))
}

test "slowest first beats fastest first, and the counts are the chain's own" {
  (slow, fast) = (walker(500, 2000), walker(1500, 2000))
  stairs = Stretch { name: "stairs", from: meters(5), to: meters(9), percent: 50 }
  course = Course { length: meters(30), stretches: [stairs], handover: 1000 }
  contest = contest_of(course, 600_000, [[fast, slow], [slow, fast]])
  expect contest.recommended().candidate.lineup == [slow, fast]
  expect contest.trials[0].delivered > contest.trials[1].delivered

  for trial in contest.trials {
    var chain = Chain(course, trial.candidate.lineup)
    chain.run_until(600_000)
    expect (trial.filled, trial.delivered) == (chain.filled, chain.emptied)
  }
}

test "someone who is quick with empty hands can belong first, though they're not the slowest" {
  (sprinter, plodder) = (walker(1000, 4000), walker(900, 400))
  contest =
    contest_of(Course { length: meters(30) }, 3_600_000, [[plodder, sprinter], [sprinter, plodder]])
  expect contest.recommended().candidate.lineup == [sprinter, plodder]
}

fn trial_with(delivered: Int, point: Point, held_up: Int = 0) -> Trial {
  candidate = Candidate { lineup: [walker(500, 500), walker(900, 900)], ideas: [] }
  Trial {
    candidate,
    time: 1000,
    filled: delivered,
    delivered,
    carried: 0,
    held_up,
    points: [point],
    settled_when_last_judged: point is :settled(_, _),
  }
}

test "settling breaks a tie, but never outweighs a bucket" {
  expect trial_with(7, :settled(5, 0)).rank() < trial_with(7, :moving(0, 9)).rank()
  expect trial_with(8, :moving(0, 9)).rank() < trial_with(7, :settled(5, 0)).rank()
}

test "being held up less breaks a tie, but never outweighs settling" {
  expect trial_with(7, :settled(5, 0), 10).rank() < trial_with(7, :settled(5, 0), 20).rank()
  expect trial_with(7, :settled(5, 0), 20).rank() < trial_with(7, :moving(0, 9), 10).rank()
}

test "having settled earlier ranks below being settled, and above the rest" {
  earlier = Trial { ..trial_with(7, :too_few, 10), settled_when_last_judged: true }
  expect trial_with(7, :settled(5, 0), 20).rank() < earlier.rank()
  expect earlier.rank() < trial_with(7, each(:too_few, :moving(0, 9))).rank()
  expect trial_with(8, :moving(0, 9), 20).rank() < earlier.rank()
}

test "when nothing tells them apart, the first candidate stays first" {
  (slow, fast) = (walker(500, 2000), walker(1500, 2000))
  contest =
    contest_of(Course { length: meters(30), fill: 2000 }, 1000, [[fast, slow], [slow, fast]])
  expect contest.trials.map(trial => trial.delivered) == [0, 0]
  expect contest.recommended().candidate.lineup == [fast, slow]
}

test "of lineups that deliver as many with stations, the one that ranks first without is taken" {
  (slow, fast) = (walker(500, 2000), walker(1500, 2000))
  course = Course { length: meters(30), handover: 1000 }
  plan = Plan { course, crew: [fast, slow], time: 600_000, stations: [[meters(15)]] }
  orders: List<Lineup> = [[fast, slow], [slow, fast]]
  contest = Contest(plan, orders.map(lineup => Candidate { lineup, ideas: [] }))
  stationed = contest.stationed[0]
  expect orders.all(
    order => run(stationed.course, order, plan.time).emptied == stationed.trial.delivered
  )
  expect stationed.trial.candidate.lineup == [slow, fast]
}

// Each of these speeds divides 12 m into whole milliseconds, and each percentage divides 300, so
// the model below is exact. Many of their sums tie.
const round_speeds: List<Int> = [500, 600, 750, 1000, 1200, 1500, 2000, 3000]
const round_percents: List<Int> = [10, 20, 25, 30, 50, 60, 75, 100]

type Choice = Int where 0 <= it < 8
type LegMeters = Int where 1 <= it <= 3
type Meter = Int where 0 <= it < 24

fn crew_of(speeds: [(Choice, Choice)]) -> Lineup {
  List.filled_by(speeds.size, i => {
    Person { name: "P{i}", loaded: round_speeds[speeds[i].0], empty: round_speeds[speeds[i].1] }
  })
}

// Gives the longest leg that's left to the quickest person who's left, measuring meter by meter.
fn matched_by_hand(crew: Lineup, course: Course) -> Lineup {
  var lengths = List.filled(crew.size, 0)
  for at in 0..course.length by meters(1) {
    underfoot = course.stretches.filter(stretch => stretch.from <= at < stretch.to)
    percent = underfoot.map(stretch => stretch.percent).min() else 100
    lengths[course.stations.count(station => station <= at)] += 300 / percent
  }

  var waiting = crew.sorted_by(person => {
    (-12_000_000 / person.loaded - 12_000_000 / person.empty, person.loaded, person.empty)
  })

  var lineup = copy crew
  while waiting.pop() is some(quickest) {
    longest = lengths.find_last_where(length => length == lengths.max()) else panic("one is left")
    lineup[longest] = quickest
    lengths[longest] = 0
  }

  lineup
}

type Stairs = List<(Meter, Meter, Choice)> where it.size <= 3

test "a large crew's stations get the lineup that's matched to their legs, if it delivers more" (
  speeds: [(Choice, Choice); 8],
  legs: [LegMeters; 8],
  stairs: Stairs,
  is_seven: Bool,
) {
  crew = crew_of(speeds[..if is_seven { 7 } else { 8 }])
  route = legs[..crew.size].sum()
  stretches = stairs.map(((a, b, choice)) => {
    (from, to) = (min(a % route, b % route), max(a % route, b % route) + 1)
    Stretch { name: "stairs", from: meters(from), to: meters(to), percent: round_percents[choice] }
  })

  stations = List.filled_by(crew.size - 1, i => Position(meters(legs[..i + 1].sum())))
  course = Course { length: meters(route), stretches, handover: 100 }
  plan = Plan { course, crew, time: 180_000, stations: [stations] }
  contest = Contest(plan, lineups.candidates(plan))

  with_stations = Course { ..course, stations }
  tried =
    contest.trials.map(trial => trial.candidate.lineup) + [matched_by_hand(crew, with_stations)]
  expect contest.stationed[0].trial.candidate.lineup
    == tried.max_by(lineup => run(with_stations, lineup, plan.time).emptied)

  without = Plan { ..plan, stations: [] }
  expect contest.trials == Contest(without, lineups.candidates(without)).trials
}

// 1 if it settled in the last period, 2 if it did in the latest that can be judged, and
// otherwise 3.
fn group_by_hand(chain: Chain) -> Int {
  by_period = split(chain.course, chain.now).map(period => period.points(chain))
  latest = by_period.find_last_where(points => not points.has(:too_few)) else return 3
  if by_period[latest].any(point => point is :moving(_, _)) { return 3 }
  if latest == by_period.size - 1 { 1 } else { 2 }
}

// Changes are timed back from the run's end by the square of this, so that many are late.
type Lateness = Int where 1 <= it <= 10
type Tiring = List<(Lateness, Choice, Choice, Choice)> where it.size <= 4

test "ties go by each lineup's latest period that can be judged, whenever the changes come" (
  speeds: [(Choice, Choice); 4],
  tiring: Tiring,
  fill: Choice,
) {
  crew = crew_of(speeds)
  drawn = tiring.map(((lateness, who, loaded, empty)) => {
    (lateness, u8(who), Speeds { loaded: round_speeds[loaded], empty: round_speeds[empty] })
  })

  changes = drawn_changes(drawn, crew, lateness => 120_000 - 1000 * lateness * lateness)
  course = Course { length: meters(5), fill: 200 * fill, changes }
  plan = Plan { course, crew, time: 120_000 }
  candidates = lineups.candidates(plan)
  ranks = List.filled_by(candidates.size, i => {
    chain = run(course, candidates[i].lineup, plan.time)
    (-chain.emptied, group_by_hand(chain), chain.held_up, i)
  })

  expect Contest(plan, candidates).trials.filter_map(trial => candidates.find(trial.candidate))
    == ranks.sorted().map(rank => rank.3)
}
