import ./chain { run }
import ./plan { Speeds }
import ./samples { Walk, change, drawn_changes, meters, walker, walkers }

fn rate(delivered: Int, length: Time) -> Int {
  Period { from: 0, to: length }.hourly_rate(delivered)
}

expect rate(1, 2 * hour) == 1 and rate(1, 2 * hour + 1) == 0 and rate(5, 2 * hour) == 3
expect rate(0, 1) == 0 and rate(1, 1) == hour

// The first pour ends at 15 s.
test "a pour that ends exactly at a change belongs to the period before" {
  (time, expected) = each((14_000, [0, 1]), (15_000, [1, 0]))
  ana = walker(1000, 2000)
  changes = [change(time, ana, 500, 500)]
  course = Course { length: meters(10), fill: 2000, pour: 3000, changes }
  chain = run(course, [ana], 20_000)
  expect split(course, chain.now).map(period => period.delivered(chain)) == expected
}

// It takes five handovers to judge a point.
test "a handover that ends exactly at a change belongs to the period before" {
  lineup = [walker(800, 2000), walker(1000, 2000)]
  plain = Course { length: meters(10), handover: 1000 }
  early = each(0, 1)
  time = run(plain, lineup, 600_000).handovers[4].time - early
  course = Course { ..plain, changes: [change(time, lineup[0], 800, 2000)] }
  end = run(course, lineup, 600_000).handovers[8].time
  chain = run(course, lineup, end)
  too_few = split(course, chain.now).map(period => period.points(chain) == [:too_few])
  expect too_few == if early == 0 { [false, true] } else { [true, false] }
}

test "changes that share a time begin one period" {
  (ana, ben) = (walker(800, 2000), walker(1000, 2000))
  changes = [change(4000, ben, 500, 500), change(4000, ana, 600, 600), change(7000, ben, 700, 700)]
  course = Course { length: meters(10), changes }
  periods = split(course, 9000)
  expect periods.map(period => (period.from, period.to)) == [(0, 4000), (4000, 7000), (7000, 9000)]
  expect periods[1].changes(course) == changes[..2]
}

type Crew = List<(Walk, Walk)> where 1 <= it.size <= 4
type Tens = Int where 1 <= it < 12
type Tiring = List<(Tens, u8, Speeds)> where it.size <= 6

test "each period has what a run that's stopped at its end adds" (crew: Crew, tiring: Tiring) {
  lineup = walkers(crew)
  changes = drawn_changes(tiring, lineup, tens => tens * 10_000)
  course = Course { length: meters(2), handover: 200, fill: 300, pour: 100, changes }
  whole = run(course, lineup, 120_000)
  periods = split(course, whole.now)
  var time: Time = 0, delivered = 0
  for period in periods {
    expect period.from == time
      and period.changes(course) == changes.filter(each => each.time == time)
    time = period.to
    delivered += period.delivered(whole)
    so_far =
      run(Course { ..course, changes: changes.filter(each => each.time < time) }, lineup, time)
    expect delivered == so_far.emptied
      and period.points(whole) == last_points(split(so_far.course, time), so_far)
    expect period.from == (so_far.course.changes.last()?.time else 0)
    expect period.points(whole) == settling.points_between(so_far, period.from, time)
  }

  expect (time, delivered) == (whole.now, whole.emptied)
}
