// Looks ahead, so that a chain can take many ticks in one step. The chain's rules hold for a step
// of any length, so a mistake here can only make a run differ from one that's taken tick by tick.
import ./chain { Chain }
import ./plan { Course, Direction, Position, Time }

// The number of ticks, from 1 to `limit`, for which everyone keeps doing what they do now at the
// same speed.
pub fn steady_time(chain: Chain, limit: Time) -> Time {
  require limit >= 1
  claim 1 <= result <= limit

  speeds = velocities(chain)
  var ticks: Int = limit
  for i, worker in chain.workers {
    if worker.activity is :filling(end) | :giving(end) | :pouring(end) {
      ticks = min(ticks, end - chain.now)
    }

    if ticks_on_same_ground(chain.course, i, worker.at, speeds[i]) is some(ground) {
      ticks = min(ticks, ground)
    }

    if i > 0 and speeds[i - 1] > speeds[i] {
      ticks = min(ticks, (worker.at - chain.workers[i - 1].at) / (speeds[i - 1] - speeds[i]))
    }
  }

  // If something happens partway through the next tick, that tick is a step of its own.
  max(ticks, 1)
}

// Each worker's nanometers per tick, which are negative toward the source. Someone who is up
// against a neighbor goes no faster than that neighbor makes way, and someone at the end of their
// leg waits there.
fn velocities(chain: Chain) -> List<Int> {
  workers = chain.workers
  var speeds = List.filled(workers.size, 0)
  for i, worker in reverse workers {
    if worker.activity is not :carrying { continue }
    speeds[i] = chain.course.stride(worker.speeds, worker.at, :forward)
    if i + 1 < workers.size and workers[i + 1].at == worker.at {
      speeds[i] = min(speeds[i], speeds[i + 1])
    }
  }

  for i, worker in workers {
    if worker.activity is not :returning { continue }
    speeds[i] = -chain.course.stride(worker.speeds, worker.at, :back)
    if i > 0 and workers[i - 1].at == worker.at {
      speeds[i] = max(speeds[i], min(speeds[i - 1], 0))
    }
  }

  for i, station in chain.course.stations {
    if workers[i].at == station { speeds[i] = min(speeds[i], 0) }
    if workers[i + 1].at == station { speeds[i + 1] = max(speeds[i + 1], 0) }
  }

  speeds
}

// The whole ticks before the walker at i reaches a stretch's edge or their leg's end, or none for
// someone who is standing still.
fn ticks_on_same_ground(course: Course, i: Size, at: Position, velocity: Int) -> Int? {
  if velocity == 0 { return none }
  direction: Direction = if velocity > 0 { :forward } else { :back }
  course.distance_to_edge(i, at, direction) / velocity.abs()
}
