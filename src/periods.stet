// Cuts a run into periods at its changes, and says what happened in each. What ends exactly at a
// change belongs to the period before.
import ./chain { Chain }
import ./plan { Change, Course, Time }
import ./settling { Point, are_settled }

const hour = 60 * 60 * 1000

pub data Period { from: Time, to: Time } where from < to

// The periods of every run on this course that lasts until `end`, which has to be after all of its
// changes. Changes that share a time begin one period.
pub fn split(course: Course, end: Time) -> List<Period> {
  claim are_back_to_back(result, end) and not result.is_empty()

  // It's cut at every change, and nowhere else.
  claim every change in course.changes { result.any(period => period.from == change.time) }
  claim every i in 1..result.size { course.changes.any(change => change.time == result[i].from) }

  var periods = List<Period>(), from: Time = 0
  for change in course.changes {
    if change.time == from { continue }
    periods.push(Period { from, to: change.time })
    from = change.time
  }

  periods.push(Period { from, to: end })
  periods
}

// Whether they cover the time from 0 to `end`, with no gap or overlap.
pub spec fn are_back_to_back(periods: [Period], end: Time) -> Bool {
  (periods.first()?.from else end) == 0
    and (periods.last()?.to else 0) == end
    and every i in 1..periods.size { periods[i - 1].to == periods[i].from }
}

// Those that began it, in the plan's order.
pub fn Period.changes(self, course: Course) -> [Change] {
  first = course.changes.partition_point(change => change.time < @from)
  end = course.changes.partition_point(change => change.time <= @from)
  course.changes[first..end]
}

pub spec fn Period.pours_in(self, chain: Chain) -> Int {
  chain.pours.count(end => @from < end <= @to)
}

pub fn Period.delivered(self, chain: Chain) -> Int {
  claim result == @pours_in(chain)

  poured_by(chain, @to) - poured_by(chain, @from)
}

fn poured_by(chain: Chain, time: Time) -> Int {
  claim result == chain.pours.count(end => end <= time)

  chain.pours.partition_point(end => end <= time)
}

pub proof fn deliveries_add_up(periods: [Period], chain: Chain, end: Time) {
  require are_back_to_back(periods, end)
  claim periods.sum(period => period.pours_in(chain)) == chain.pours.count(time => time <= end)

  if periods.last() is some(last) {
    deliveries_add_up(periods[..periods.size - 1], chain, last.from)
  }
}

// To the nearest whole number, with halves up.
pub fn Period.hourly_rate(self, delivered: Int) -> Int {
  length = @to - @from
  (2 * delivered * hour + length) / (2 * length)
}

pub fn Period.points(self, chain: Chain) -> List<Point> {
  settling.points_between(chain, @from, @to)
}

// The points of a run's last period, which is all of it if nobody changes.
pub fn last_points(periods: [Period], chain: Chain) -> List<Point> {
  periods[periods.size - 1].points(chain)
}

// Whether the lineup settled in its latest period in which no pair had too few handovers.
pub fn settled_when_last_judged(periods: [Period], chain: Chain) -> Bool {
  claim result == any i in 0..periods.size {
    are_settled(periods[i].points(chain))
      and every later in i + 1..periods.size { periods[later].points(chain).has(:too_few) }
  }

  for period in reverse periods {
    verdict = settling.balance(period.points(chain))
    if verdict is not :too_few { return verdict is :settled(_) }
  }

  false
}
