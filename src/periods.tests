import ./chain { run }
import ./plan { Course, Speeds }
import ./samples { change, meters, walker }

fn rate(delivered: Int, length: Time) -> Int {
  Period { from: 0, to: length, changes: [], delivered, points: [] }.hourly_rate()
}

expect rate(1, 2 * hour) == 1 and rate(1, 2 * hour + 1) == 0 and rate(5, 2 * hour) == 3
expect rate(0, 1) == 0 and rate(1, 1) == hour

// The first pour ends at 15 s.
test "a pour that ends exactly at a change belongs to the period before" {
  (time, expected) = each((14_000, [0, 1]), (15_000, [1, 0]))
  ana = walker(1000, 2000)
  changes = [change(time, ana, 500, 500)]
  course = Course { length: meters(10), fill: 2000, pour: 3000, changes }
  expect split(run(course, [ana], 20_000)).map(period => period.delivered) == expected
}

// It takes five handovers to judge a point.
test "a handover that ends exactly at a change belongs to the period before" {
  lineup = [walker(800, 2000), walker(1000, 2000)]
  plain = Course { length: meters(10), handover: 1000 }
  early = each(0, 1)
  time = run(plain, lineup, 600_000).handovers[4].time - early
  course = Course { ..plain, changes: [change(time, lineup[0], 800, 2000)] }
  end = run(course, lineup, 600_000).handovers[8].time
  too_few = split(run(course, lineup, end)).map(period => period.points == [:too_few])
  expect too_few == if early == 0 { [false, true] } else { [true, false] }
}

type Walk = Int where 300 <= it <= 3000
type Crew = List<(Walk, Walk)> where 1 <= it.size <= 4
type Tens = Int where 1 <= it < 12
type Tiring = List<(Tens, u8, Speeds)> where it.size <= 6

test "each period has what a run that's stopped at its end adds" (crew: Crew, tiring: Tiring) {
  lineup = crew.map(((loaded, empty)) => walker(loaded, empty))
  changes = tiring.sorted_by(each => each.0).map(((tens, who, speeds)) => {
    change(tens * 10_000, lineup[Int(who) % lineup.size], speeds.loaded, speeds.empty)
  })

  course = Course { length: meters(2), handover: 200, fill: 300, pour: 100, changes }
  whole = run(course, lineup, 120_000)
  periods = split(whole)
  var time: Time = 0, delivered = 0
  for period in periods {
    expect period.from == time and period.changes == changes.filter(each => each.time == time)
    time = period.to
    delivered += period.delivered
    so_far =
      run(Course { ..course, changes: changes.filter(each => each.time < time) }, lineup, time)
    expect delivered == so_far.emptied and period.points == settling.points(so_far)
  }

  expect (time, delivered) == (whole.now, whole.emptied)
}
