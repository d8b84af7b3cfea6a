// Judges whether the place where two neighbors meet has stopped moving.
import ./chain { Chain, Handover }
import ./plan { Position, Time }

// Fewer handovers than this can be close together by chance.
const fewest_to_judge = 5

// A point has settled if it stays within this share of one person's average leg of the route.
const tolerance_percent = 5

pub type Point =
  | too_few
  | settled(at: Position, since: Time)
  | moving(low: Position, high: Position)

// A whole lineup settles once its last point does.
pub type Balance = alone | too_short | settled(since: Time) | unsettled

// The points of a run's last period, which is all of it if nobody changes.
pub fn points(chain: Chain) -> List<Point> { points_after(chain, chain.course.changes.size) }

// The points of the period that follows this many changes. Between two changes at one time, every
// pair has too few handovers.
fn points_after(chain: Chain, count: Size) -> List<Point> {
  changes = chain.course.changes
  points_between(
    chain,
    changes.get(count - 1)?.time else 0,
    changes.get(count)?.time else chain.now,
  )
}

pub spec fn are_settled(points: [Point]) -> Bool {
  points.size > 0 and points.all(point => point is :settled(_, _))
}

// Whether the lineup settled in its latest period in which no pair had too few handovers.
pub fn settled_when_last_judged(chain: Chain) -> Bool {
  claim result == any count in 0..=chain.course.changes.size {
    are_settled(points_after(chain, count))
      and every later in count + 1..=chain.course.changes.size {
        points_after(chain, later).has(:too_few)
      }
  }

  for count in reverse 0..chain.course.changes.size + 1 {
    verdict = balance(points_after(chain, count))
    if verdict is not :too_short { return verdict is :settled(_) }
  }

  false
}

// One point for each pair of neighbors, in order from the source. Only the handovers that end after
// `from`, and by `to`, are judged.
pub fn points_between(chain: Chain, from: Time, to: Time) -> List<Point> {
  first = chain.handovers.partition_point(handover => handover.time <= from)
  end = chain.handovers.partition_point(handover => handover.time <= to)

  // This only saves time, since a run can have thousands of such periods.
  if end - first < fewest_to_judge { return List.filled(chain.workers.size - 1, Point.too_few) }

  tolerance = chain.course.length * tolerance_percent / 100 / chain.workers.size
  var by_pair = List.filled(chain.workers.size - 1, List<Handover>())
  for handover in chain.handovers[first..end] { by_pair[handover.giver].push(handover) }
  by_pair.map(handovers => judge(handovers, chain.workers.size, tolerance))
}

// Looks at the last quarter of a pair's handovers, so that a brief calm in a long run doesn't
// count.
fn judge(handovers: [Handover], crew_size: Int, tolerance: Int) -> Point {
  // In a bunch, as at the start, a pair can pass on a bucket for each of the others at one spot.
  fewest = max(fewest_to_judge, crew_size)
  if handovers.size < fewest { return :too_few }
  recent = handovers.last_items(max(handovers.size / 4, fewest))
  last = handovers[handovers.size - 1]
  var low = last.at, high = last.at, since = last.time
  for handover in recent {
    low = min(low, handover.at)
    high = max(high, handover.at)
  }

  if high - low > tolerance { return :moving(low, high) }
  for handover in reverse handovers {
    low = min(low, handover.at)
    high = max(high, handover.at)
    if high - low > tolerance { break }
    since = handover.time
  }

  :settled(last.at, since)
}

pub fn balance(points: [Point]) -> Balance {
  claim (result is :settled(_)) == are_settled(points)
  claim (result is :too_short) == points.has(:too_few)

  if points.is_empty() { return :alone }
  if points.any(point => point is :too_few) { return :too_short }
  var latest: Time = 0
  for point in points {
    :settled(_, since) = point else return :unsettled
    latest = max(latest, since)
  }

  :settled(latest)
}
