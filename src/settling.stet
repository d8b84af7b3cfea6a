// Judges whether the place where two neighbors meet has stopped moving.
import ./chain { Chain, Handover }
import ./plan { Position, Time }

// Fewer handovers than this can be close together by chance.
const fewest_to_judge = 5

// A point has settled if it stays within this share of one person's average leg of the route.
const tolerance_percent = 5

pub type Point =
  | too_few
  | settled(at: Position, since: Time)
  | moving(low: Position, high: Position)

// A whole lineup settles once its last point does.
pub type Balance = alone | too_few | settled(since: Time) | moving

pub spec fn are_settled(points: [Point]) -> Bool {
  points.size > 0 and points.all(point => point is :settled(_, _))
}

// One point for each pair of neighbors, in order from the source. Only the handovers that end after
// `from`, and by `to`, are judged.
pub fn points_between(chain: Chain, from: Time, to: Time) -> List<Point> {
  first = chain.handovers.partition_point(handover => handover.time <= from)
  end = chain.handovers.partition_point(handover => handover.time <= to)

  // This only saves time, since a run can have thousands of such periods.
  if end - first < fewest_to_judge { return List.filled(chain.workers.size - 1, Point.too_few) }

  tolerance = chain.course.length * tolerance_percent / 100 / chain.workers.size
  var by_pair = List.filled(chain.workers.size - 1, List<Handover>())
  for handover in chain.handovers[first..end] { by_pair[handover.giver].push(handover) }
  by_pair.map(handovers => judge(handovers, chain.workers.size, tolerance))
}

// Looks at the last quarter of a pair's handovers, so that a brief calm in a long run doesn't
// count.
fn judge(handovers: [Handover], crew_size: Int, tolerance: Int) -> Point {
  // In a bunch, as at the start, a pair can pass on a bucket for each of the others at one spot.
  fewest = max(fewest_to_judge, crew_size)
  if handovers.size < fewest { return :too_few }
  recent = handovers.last_items(max(handovers.size / 4, fewest))
  last = handovers[handovers.size - 1]
  var low = last.at, high = last.at, since = last.time
  for handover in recent {
    low = min(low, handover.at)
    high = max(high, handover.at)
  }

  if high - low > tolerance { return :moving(low, high) }
  for handover in reverse handovers {
    low = min(low, handover.at)
    high = max(high, handover.at)
    if high - low > tolerance { break }
    since = handover.time
  }

  :settled(last.at, since)
}

pub fn balance(points: [Point]) -> Balance {
  claim (result is :settled(_)) == are_settled(points)
  claim (result is :too_few) == points.has(:too_few)

  if points.is_empty() { return :alone }
  if points.any(point => point is :too_few) { return :too_few }
  var latest: Time = 0
  for point in points {
    :settled(_, since) = point else return :moving
    latest = max(latest, since)
  }

  :settled(latest)
}
