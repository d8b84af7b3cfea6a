// Cuts a run into periods at its changes. What ends exactly at a change belongs to the period
// before.
import ./chain { Chain }
import ./plan { Change, Time }
import ./settling { Point }

const hour = 60 * 60 * 1000

pub data Period {
  from: Time,
  to: Time,
  changes: List<Change>,  // those that began it, in the plan's order
  delivered: Int,
  points: List<Point>,
} where from < to

spec fn Period.counts_own_pours(self, chain: Chain) -> Bool {
  @delivered == chain.pours.count(end => @from < end <= @to)
}

fn Period.new(chain: Chain, from: Time, to: Time, changes: [Change]) -> Period {
  claim result.counts_own_pours(chain)

  delivered = poured_by(chain, to) - poured_by(chain, from)
  Period { from, to, changes, delivered, points: settling.points_between(chain, from, to) }
}

fn poured_by(chain: Chain, time: Time) -> Int {
  claim result == chain.pours.count(end => end <= time)

  chain.pours.partition_point(end => end <= time)
}

// To the nearest whole number, with halves up.
pub fn Period.hourly_rate(self) -> Int {
  length = @to - @from
  (2 * @delivered * hour + length) / (2 * length)
}

// The chain has to have run past all of its changes.
pub fn split(chain: Chain) -> List<Period> {
  claim result.sum(period => period.delivered) == chain.emptied
  claim every period in result { period.counts_own_pours(chain) }

  var periods = List<Period>(), from: Time = 0, began = List<Change>()
  for changes in chain.course.changes.chunks_by(change => change.time) {
    invariant periods.sum(period => period.delivered) == chain.pours.count(end => end <= from)

    periods.push(Period(chain, from, changes[0].time, began))
    from = changes[0].time
    began = changes
  }

  periods.push(Period(chain, from, chain.now, began))
  periods
}
