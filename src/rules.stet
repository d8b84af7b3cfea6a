// Where a chain starts and what may happen in one step, for the claims in chain.stet. It calls none
// of that code.
import ./chain { Activity, Chain }
import ./plan { Change, Course, Person, Speeds }

// The plan's place for whoever is at i, or else the source, unless a station is in the way.
pub spec fn starting_place(course: Course, i: Int) -> Int {
  wanted = course.starts.get(i) else 0
  if course.stations.get(i - 1) is some(behind) and wanted < behind { return behind }
  if course.stations.get(i) is some(ahead) and wanted > ahead { return ahead }
  wanted
}

// Whether a chain can get from `start` to `end` by fair steps alone.
pub spec fn leads_to(start: Chain, end: Chain) -> Bool {
  decreases end.now

  end == start or any before: Chain {
    before.now < end.now and is_fair_step(before, end) and leads_to(start, before)
  }
}

pub spec fn is_fair_step(before: Chain, after: Chain) -> Bool {
  after.continues(before)
    and keeps_buckets_in_place(before, after)
    and follows_jobs(before, after)
    and keeps_to_speeds(before, after)
    and stops_at_changes(before, after)
    and logs_handovers(before, after)
    and logs_pours(before, after)
    and blames_only_neighbors(before, after)
}

// Rule 4 of NOTES.md, as an onlooker would check it, who sees only places, hands and counts.
pub spec fn keeps_buckets_in_place(before: Chain, after: Chain) -> Bool {
  size = before.workers.size
  after.filled == before.filled + Int(gains(before, after, 0))
    and after.emptied == before.emptied + Int(loses(before, after, size - 1))
    and every i in 0..size {
      at = before.workers[i].at
      if gains(before, after, i) {
        after.workers[i].at == at and if i == 0 { at == 0 } else { loses(before, after, i - 1) }
      } else if loses(before, after, i) {
        after.workers[i].at == at
          and if i == size - 1 {
            at == before.course.length
          } else {
            gains(before, after, i + 1) and before.workers[i + 1].at == at
          }
      } else {
        true
      }
    }
}

spec fn gains(before: Chain, after: Chain, i: Int) -> Bool {
  0 <= i < min(before.workers.size, after.workers.size)
    and after.workers[i].buckets > before.workers[i].buckets
}

pub spec fn loses(before: Chain, after: Chain, i: Int) -> Bool {
  0 <= i < min(before.workers.size, after.workers.size)
    and after.workers[i].buckets < before.workers[i].buckets
}

// Someone with a job keeps at it. Their hands change when its time is up, and at no other time.
pub spec fn follows_jobs(before: Chain, after: Chain) -> Bool {
  after.workers.size == before.workers.size and every i in 0..before.workers.size {
    after.workers[i].activity == outcome(before, i, after.now)
  }
}

// A bucket has to be carried all the way: nobody goes the wrong way, or faster than the plan says.
pub spec fn keeps_to_speeds(before: Chain, after: Chain) -> Bool {
  after.workers.size == before.workers.size and every i, worker in before.workers {
    speeds = speeds_at(before.course.changes, worker.person, before.now)
    is_within_reach(
      speeds,
      task(before, i),
      after.workers[i].at - worker.at,
      after.now - before.now,
    )
  }
}

// So the speeds that someone has as a step begins are theirs at every moment of it.
pub spec fn stops_at_changes(before: Chain, after: Chain) -> Bool {
  every change in before.course.changes { not before.now < change.time < after.now }
}

pub spec fn speeds_at(changes: [Change], person: Person, now: Int) -> Speeds {
  speeds_after(changes.filter(change => change.time <= now), person)
}

// The speeds from a person's latest change among these, or else those that they started with.
pub spec fn speeds_after(changes: [Change], person: Person) -> Speeds {
  latest = changes.last() else return Speeds { loaded: person.loaded, empty: person.empty }
  if latest.person == person { return latest.speeds }
  speeds_after(changes[..changes.size - 1], person)
}

// A speed of 1 mm/s covers 1000 nm in a tick. Someone with a job stands still.
pub spec fn is_within_reach(speeds: Speeds, activity: Activity, moved: Int, ticks: Int) -> Bool {
  match activity {
    :carrying => 0 <= moved <= speeds.loaded * 1000 * ticks
    :returning => 0 <= -moved <= speeds.empty * 1000 * ticks
    else => moved == 0
  }
}

// The log, which the marks and the handover points come from, gains an entry for each bucket that
// changed hands, with its true place and time, and is otherwise left alone.
pub spec fn logs_handovers(before: Chain, after: Chain) -> Bool {
  if not before.handovers.is_prefix_of(after.handovers) { return false }
  added = after.handovers[before.handovers.size..]
  pairs = after.workers.size - 1
  added.all(
    entry => entry.giver < pairs
      and entry.at == after.workers[entry.giver].at
      and entry.time == after.now
  )
    and every i in 0..pairs {
      added.count(entry => entry.giver == i) == Int(loses(before, after, i))
    }
}

// The periods' deliveries come from this log.
pub spec fn logs_pours(before: Chain, after: Chain) -> Bool {
  after.pours
    == if after.emptied == before.emptied { before.pours } else { before.pours + [after.now] }
}

// Time only counts as held up in a step that leaves someone up against a neighbor, or waiting
// for one at a station.
pub spec fn blames_only_neighbors(before: Chain, after: Chain) -> Bool {
  after.held_up == before.held_up
    or any i in 1..after.workers.size { after.workers[i - 1].at == after.workers[i].at }
    or is_anyone_at_a_station(after)
}

pub spec fn is_anyone_at_a_station(chain: Chain) -> Bool {
  any worker in chain.workers { chain.course.stations.has(worker.at) }
}

// What the worker at i does in the next step. Whoever is in place starts a job, for its whole time.
pub spec fn task(chain: Chain, i: Int) -> Activity {
  worker = chain.workers.get(i) else return :returning
  match worker.activity {
    :returning if i == 0 and worker.at == 0 => :filling(chain.now + chain.course.fill)
    :returning if meets_next(chain, i - 1) => :taking
    :carrying if meets_next(chain, i) => :giving(chain.now + chain.course.handover)
    :carrying if i == chain.workers.size - 1 and worker.at == chain.course.length =>
      :pouring(chain.now + chain.course.pour)
    else => worker.activity
  }
}

pub spec fn meets_next(chain: Chain, i: Int) -> Bool {
  0 <= i < chain.workers.size - 1
    and chain.workers[i].activity is :carrying
    and chain.workers[i + 1].activity is :returning
    and chain.workers[i].at == chain.workers[i + 1].at
}

// What that task has turned into by `now`.
spec fn outcome(chain: Chain, i: Int, now: Int) -> Activity {
  match task(chain, i) {
    :filling(end) if end <= now => :carrying
    :taking if has_given(chain, i - 1, now) => :carrying
    :giving(end) | :pouring(end) if end <= now => :returning
    else => task(chain, i)
  }
}

spec fn has_given(chain: Chain, i: Int, now: Int) -> Bool {
  task(chain, i) is :giving(end) and end <= now
}
