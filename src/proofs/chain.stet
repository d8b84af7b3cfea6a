// What each phase of a step does, and why the four add up to a fair step. `before` is the chain as
// the phase began, and `count` is how many workers it has dealt with.
part of chain

spec fn Chain.differs_only_in_speeds(self, before: Chain) -> Bool {
  @has_counts_of(before) and @held_up == before.held_up and every i, worker in @workers {
    worker.at == before.workers[i].at and worker.activity == before.workers[i].activity
  }
}

spec fn Chain.is_up_to_date(self) -> Bool {
  every i in @changes_made..@course.changes.size { @course.changes[i].time > @now }
}

proof fn speeds_are_current(chain: Chain) {
  require chain.is_up_to_date()
  claim every worker in chain.workers {
    worker.speeds == rules.speeds_at(chain.course.changes, worker.person, chain.now)
  }

  due_are_first(chain.course.changes, chain.changes_made, chain.now)
}

proof fn due_are_first(changes: [Change], count: Int, now: Int) {
  require 0 <= count <= changes.size
  require every i in 0..changes.size { (changes[i].time <= now) == (i < count) }
  claim changes.filter(change => change.time <= now) == changes[..count]

  if changes.size > 0 {
    due_are_first(changes[..changes.size - 1], min(count, changes.size - 1), now)
  }
}

spec fn Chain.has_started_jobs(self, before: Chain, count: Int) -> Bool {
  @has_counts_of(before) and @held_up == before.held_up and every i, worker in @workers {
    has_started = i < count or (i == count and rules.meets_next(before, i - 1))
    worker.at == before.workers[i].at
      and worker.speeds == before.workers[i].speeds
      and worker.activity
        == if has_started { rules.task(before, i) } else { before.workers[i].activity }
  }
}

// The carriers from `first_carrier` on have moved, and then the first `count` of the others.
spec fn Chain.has_walked(self, before: Chain, ticks: Int, first_carrier: Int, count: Int) -> Bool {
  @has_counts_of(before) and every i, worker in @workers {
    was = before.workers[i]
    has_moved = if was.activity is :carrying { i >= first_carrier } else { i < count }
    worker.activity == was.activity
      and worker.speeds == was.speeds
      and if has_moved {
        rules.is_within_reach(was.speeds, was.activity, worker.at - was.at, ticks)
      } else {
        worker.at == was.at
      }
  }
}

// Whoever has been held up so far is still next to the neighbor who was in the way, or at
// their station.
spec fn Chain.has_blamed_neighbors(self, before: Chain, count: Int) -> Bool {
  @held_up == before.held_up
    or any i in 1..@workers.size {
      @workers[i - 1].at == @workers[i].at and (i < count or @workers[i - 1].activity is :carrying)
    }
    or any i in 0..@workers.size {
      @course.stations.has(@workers[i].at) and (i < count or @workers[i].activity is :carrying)
    }
}

// The carriers from `first` on have moved, and any who was held up is still where they were
// stopped.
spec fn Chain.has_blamed_carriers(self, before: Chain, first: Int) -> Bool {
  @held_up == before.held_up or any i in first..@workers.size - 1 {
    @workers[i].activity is :carrying
      and (@workers[i].at == @workers[i + 1].at or @course.stations.has(@workers[i].at))
  }
}

spec fn Chain.has_counts_of(self, before: Chain) -> Bool {
  @filled == before.filled
    and @emptied == before.emptied
    and @handovers == before.handovers
    and @pours == before.pours
    and @workers.size == before.workers.size
}

spec fn Chain.has_finished_jobs(self, before: Chain, count: Int) -> Bool {
  has_filled = count > 0 and before.is_due(0) and before.workers[0].activity is :filling(_)
  has_poured = count == @workers.size
    and before.is_due(count - 1)
    and before.workers[count - 1].activity is :pouring(_)
  @filled == before.filled + Int(has_filled)
    and @emptied == before.emptied + Int(has_poured)
    and rules.logs_pours(before, self)
    and @held_up == before.held_up
    and @workers.size == before.workers.size
    and every i, worker in @workers {
      was = before.workers[i]
      worker.at == was.at
        and worker.activity
          == if i <= count and before.is_due_to_give(i - 1) {
            :carrying
          } else if i < count and before.is_due(i) {
            if was.activity is :filling(_) { :carrying } else { :returning }
          } else {
            was.activity
          }
    }
}

spec fn Chain.has_logged(self, before: Chain, count: Int) -> Bool {
  if not before.handovers.is_prefix_of(@handovers) { return false }
  added = @handovers[before.handovers.size..]
  pairs = before.workers.size - 1
  added.all(
    entry => entry.giver < pairs
      and entry.at == before.workers[entry.giver].at
      and entry.time == before.now
  )
    and every i in 0..pairs {
      added.count(entry => entry.giver == i) == Int(i < count and before.is_due_to_give(i))
    }
}

spec fn Chain.is_due(self, i: Int) -> Bool {
  0 <= i < @workers.size
    and @workers[i].activity is :filling(end) | :giving(end) | :pouring(end)
    and end <= @now
}

spec fn Chain.is_due_to_give(self, i: Int) -> Bool {
  @is_due(i) and @workers[i].activity is :giving(_)
}

proof fn phases_are_fair(
  before: Chain,
  changed: Chain,
  started: Chain,
  walked: Chain,
  after: Chain,
) {
  require changed.differs_only_in_speeds(before), changed.is_up_to_date()
  require changed.continues(before), changed.now == before.now
  require started.has_started_jobs(changed, before.workers.size)
  require rules.stops_at_changes(before, after)
  require walked.has_walked(started, walked.now - before.now, 0, before.workers.size)
  require rules.blames_only_neighbors(started, walked)
  require after.has_finished_jobs(walked, before.workers.size),
    after.has_logged(walked, before.workers.size)
  require started.continues(before),
    walked.continues(before),
    after.continues(before),
    after.now == walked.now
  claim rules.is_fair_step(before, after)

  speeds_are_current(changed)
  prove every i in 0..before.workers.size { rules.task(changed, i) == rules.task(before, i) }
  prove every i, worker in walked.workers { worker.activity == rules.task(before, i) }
  prove rules.keeps_to_speeds(before, after)
  prove rules.follows_jobs(before, after)
  prove every i, worker in walked.workers { worker.buckets == before.workers[i].buckets }
  prove every i in 0..before.workers.size - 1 {
    rules.loses(before, after, i) == walked.is_due_to_give(i)
  }

  prove rules.keeps_buckets_in_place(before, after)
}
