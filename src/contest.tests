import ./plan { Course, Lineup, Stretch }
import ./samples { meters, walker }

fn contest_of(course: Course, time: Time, orders: [Lineup]) -> Contest {
  plan = Plan { course, crew: orders[0], time }
  Contest(plan, orders.map(lineup => Candidate { lineup, ideas: [] }))
}

test "slowest first beats fastest first, and the counts are the chain's own" {
  (slow, fast) = (walker(500, 2000), walker(1500, 2000))
  stairs = Stretch { name: "stairs", from: meters(5), to: meters(9), percent: 50 }
  course = Course { length: meters(30), stretches: [stairs], handover: 1000 }
  contest = contest_of(course, 600_000, [[fast, slow], [slow, fast]])
  expect contest.recommended().candidate.lineup == [slow, fast]
  expect contest.trials[0].delivered > contest.trials[1].delivered

  for trial in contest.trials {
    var chain = Chain(course, trial.candidate.lineup)
    chain.run_until(600_000)
    expect (trial.filled, trial.delivered) == (chain.filled, chain.emptied)
  }
}

test "someone who is quick with empty hands can belong first, though they're not the slowest" {
  (sprinter, plodder) = (walker(1000, 4000), walker(900, 400))
  contest =
    contest_of(Course { length: meters(30) }, 3_600_000, [[plodder, sprinter], [sprinter, plodder]])
  expect contest.recommended().candidate.lineup == [sprinter, plodder]
}

fn trial_with(delivered: Int, point: Point, held_up: Int = 0) -> Trial {
  candidate = Candidate { lineup: [walker(500, 500), walker(900, 900)], ideas: [] }
  Trial {
    candidate,
    time: 1000,
    filled: delivered,
    delivered,
    carried: 0,
    held_up,
    points: [point],
  }
}

test "settling breaks a tie, but never outweighs a bucket" {
  expect trial_with(7, :settled(5, 0)).rank() < trial_with(7, :moving(0, 9)).rank()
  expect trial_with(8, :moving(0, 9)).rank() < trial_with(7, :settled(5, 0)).rank()
}

test "being held up less breaks a tie, but never outweighs settling" {
  expect trial_with(7, :settled(5, 0), 10).rank() < trial_with(7, :settled(5, 0), 20).rank()
  expect trial_with(7, :settled(5, 0), 20).rank() < trial_with(7, :moving(0, 9), 10).rank()
}

test "when nothing tells them apart, the first candidate stays first" {
  (slow, fast) = (walker(500, 2000), walker(1500, 2000))
  contest =
    contest_of(Course { length: meters(30), fill: 2000 }, 1000, [[fast, slow], [slow, fast]])
  expect contest.trials.map(trial => trial.delivered) == [0, 0]
  expect contest.recommended().candidate.lineup == [fast, slow]
}

test "of lineups that deliver as many with stations, the one that ranks first without is taken" {
  (slow, fast) = (walker(500, 2000), walker(1500, 2000))
  course = Course { length: meters(30), handover: 1000 }
  plan = Plan { course, crew: [fast, slow], time: 600_000, stations: [[meters(15)]] }
  orders: List<Lineup> = [[fast, slow], [slow, fast]]
  contest = Contest(plan, orders.map(lineup => Candidate { lineup, ideas: [] }))
  stationed = contest.stationed[0]
  expect orders.all(
    order => run(stationed.course, order, plan.time).emptied == stationed.trial.delivered
  )
  expect stationed.trial.candidate.lineup == [slow, fast]
}
