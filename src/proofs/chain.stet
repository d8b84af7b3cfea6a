// Where a step has got to, in each of its loops. `before` is the chain as the step began.
part of chain

spec fn Chain.has_started_jobs(self, before: Chain, count: Int) -> Bool {
  @has_counts_of(before) and every i, worker in @workers {
    has_started = i < count or (i == count and rules.meets_next(before, i - 1))
    worker.at == before.workers[i].at
      and worker.activity
        == if has_started { rules.task(before, i) } else { before.workers[i].activity }
  }
}

spec fn Chain.is_walking(self, before: Chain) -> Bool {
  @has_counts_of(before) and every i, worker in @workers {
    worker.activity == rules.task(before, i)
      and (worker.activity is :carrying | :returning or worker.at == before.workers[i].at)
  }
}

spec fn Chain.has_finished_jobs(self, before: Chain, count: Int) -> Bool {
  has_filled = count > 0 and rules.task(before, 0) is :filling(end) and end <= @now
  has_poured =
    count == @workers.size and rules.task(before, count - 1) is :pouring(end) and end <= @now
  @filled == before.filled + Int(has_filled)
    and @emptied == before.emptied + Int(has_poured)
    and every i, worker in @workers {
      has_finished = i < count or (i == count and rules.has_given(before, i - 1, @now))
      worker.activity
        == if has_finished { rules.outcome(before, i, @now) } else { rules.task(before, i) }
    }
}

spec fn Chain.has_counts_of(self, before: Chain) -> Bool {
  @filled == before.filled and @emptied == before.emptied and @workers.size == before.workers.size
}
