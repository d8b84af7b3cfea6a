// The bucket chain itself. The clock ticks in milliseconds. In each tick, changes that are due take
// effect, people who are in place start a job, those without a job walk, and then the jobs whose
// time is up end.
part proofs/chain

import ./motion
import ./plan { Change, Course, Person, Position, Speeds, Time }
import ./rules

// A job holds the time at which it ends.
pub type Activity =
  | returning  // walking back with empty hands
  | filling(Int)
  | carrying
  | giving(Int)
  | taking  // lasts as long as the giver's job
  | pouring(Int)

pub data Worker { person: Person, speeds: Speeds, at: Position, activity: Activity, buckets: Int }

// The worker at `giver` in the lineup passed a bucket to the next one.
pub data Handover { giver: Size, at: Position, time: Time }

pub type Chain {
  pub readonly course: Course,
  pub readonly workers: List<Worker>,  // in order from the source
  pub readonly now: Time = 0,
  pub readonly filled: Int = 0,
  pub readonly emptied: Int = 0,
  pub readonly handovers: List<Handover> = [],
  pub readonly pours: List<Time> = [],  // when each one ended

  // The milliseconds, added up over the crew, in which a neighbor or a station cut someone's
  // stride short.
  pub readonly held_up: Int = 0,

  // How many of the course's changes have taken effect.
  changes_made: Size = 0,
}
  // Nobody passes anybody, or leaves the route.
  claim every i in 1..@workers.size { @workers[i - 1].at <= @workers[i].at }
  claim every worker in @workers { worker.at <= @course.length }

  // With stations, nobody leaves their own leg, and every handover is exactly at a station.
  claim @course.stations.is_empty() or @course.stations.size == @workers.size - 1
  claim every i, station in @course.stations { @workers[i].at <= station <= @workers[i + 1].at }
  claim @course.stations.is_empty()
    or every handover in @handovers { @course.stations.get(handover.giver) == handover.at }

  // Nobody holds more than one bucket.
  claim every worker in @workers {
    worker.buckets == if worker.activity is :carrying | :giving(_) | :pouring(_) { 1 } else { 0 }
  }

  // No bucket is lost, and none appears from nowhere.
  claim @filled == @emptied + @workers.sum(worker => worker.buckets)

  // Each delivery is recorded once, in order.
  claim @pours.size == @emptied and every end in @pours { 0 < end <= @now }
  claim every i in 1..@pours.size { @pours[i - 1] <= @pours[i] }

  // Buckets are filled at the source, emptied at the far end, and passed between neighbors who
  // stand at the same spot.
  claim every i, worker in @workers {
    if worker.activity is :filling(_) { i == 0 and worker.at == 0 }
  }
  claim every i, worker in @workers {
    if worker.activity is :pouring(_) { i == @workers.size - 1 and worker.at == @course.length }
  }
  claim every i in 0..@workers.size {
    if @workers[i].activity is :giving(_) {
      i + 1 < @workers.size
        and @workers[i + 1].activity is :taking
        and @workers[i + 1].at == @workers[i].at
    }
  }

  // No change takes effect before its time, and nothing else alters anyone's speeds.
  claim @changes_made <= @course.changes.size
  claim every i in 0..@changes_made { @course.changes[i].time <= @now }
  claim every worker in @workers {
    worker.speeds == rules.speeds_after(@course.changes[..@changes_made], worker.person)
  }

  // A chain only changes by fair steps. The exceptions are the parts of a step.
  claim every method except [
    make_changes,
    start_jobs,
    start_job,
    walk,
    carry,
    walk_back,
    finish_jobs,
    finish_job,
  ] { rules.leads_to(old self, self) }

// Everyone starts with empty hands, at a place that doesn't depend on who they are.
pub fn Chain.new(course: Course, lineup: [Person]) -> Chain {
  require course.suits(lineup.size)
  claim result.course == course and result.is_lineup(lineup)
  claim result.now == 0
    and result.filled == 0
    and result.emptied == 0
    and result.handovers.is_empty()
  claim every i, worker in result.workers {
    worker.activity is :returning
      and worker.buckets == 0
      and worker.at == rules.starting_place(course, i)
  }

  // Nobody is moved from the plan's place if it's in their leg.
  claim every i, place in course.starts {
    if course.leg_start(i) <= place <= course.leg_end(i) { result.workers[i].at == place }
  }

  // The places that the report gives are the true ones.
  claim if course.moved_starts() returns moved {
    every i, place in moved else course.starts { result.workers[i].at == place }
  }

  Chain { course, workers: line_up(course, lineup) }
}

fn line_up(course: Course, lineup: [Person]) -> List<Worker> {
  require course.suits(lineup.size)
  claim every i in 1..result.size { result[i - 1].at <= result[i].at }

  List.filled_by(lineup.size, i => Worker {
    person: lineup[i],
    speeds: lineup[i].starting_speeds(),
    at: course.starting_place(i),
    activity: :returning,
    buckets: 0,
  })
}

// A lineup's chain, after it has worked for `time`.
pub fn run(course: Course, lineup: [Person], time: Time) -> Chain {
  require course.suits(lineup.size)
  claim result.course == course and result.is_lineup(lineup) and result.now == time
  claim rules.leads_to(Chain(course, lineup), result)

  var chain = Chain(course, lineup)
  chain.run_until(time)
  chain
}

pub spec fn Chain.is_lineup(self, lineup: [Person]) -> Bool {
  @workers.size == lineup.size and every i in 0..lineup.size { @workers[i].person == lineup[i] }
}

// Whether this is the same people, in the same order, on the same course.
pub spec fn Chain.continues(self, before: Chain) -> Bool {
  @course == before.course
    and @workers.size == before.workers.size
    and every i in 0..@workers.size { @workers[i].person == before.workers[i].person }
}

pub fn Chain.carried(self) -> Int { @workers.sum(worker => worker.buckets) }

pub fn Chain.run_until(edit self, end: Time) {
  require @now <= end
  claim @now == end and @continues(old self)

  while @now < end { @step(end) }
}

// Takes as many ticks as can be taken at once, up to `end`. Everyone keeps one speed throughout.
pub fn Chain.step(edit self, end: Time) {
  require @now < end
  claim old @now < @now <= end and @continues(old self)
  claim rules.is_fair_step(old self, self)

  @make_changes()
  spec changed = self
  @start_jobs()
  spec started = self
  next_change = @course.changes.get(@changes_made)?.time else end
  @walk(motion.steady_time(self, min(end, next_change) - @now))
  spec walked = self
  @finish_jobs()
  proof phases_are_fair(old self, changed, started, walked, self)
}

fn Chain.make_changes(edit self) {
  claim @now == old @now and @continues(old self)
  claim @differs_only_in_speeds(old self) and @is_up_to_date()

  while @course.changes.get(@changes_made) is some(change) and change.time <= @now {
    invariant @differs_only_in_speeds(old self)

    for edit worker in @workers {
      if worker.person == change.person { worker.speeds = change.speeds }
    }

    @changes_made += 1
  }
}

fn Chain.start_jobs(edit self) {
  claim @now == old @now and @continues(old self)
  claim @has_started_jobs(old self, @workers.size)

  for i in 0..@workers.size {
    invariant @has_started_jobs(old self, i)

    @start_job(i)
  }
}

fn Chain.start_job(edit self, i: Size) {
  require i < @workers.size
  claim @now == old @now and @continues(old self)

  at = @workers[i].at
  if @workers[i].activity is :returning and i == 0 and at == 0 {
    @workers[i].activity = :filling(@now + @course.fill)
  } else if @workers[i].activity is :carrying {
    if i + 1 == @workers.size {
      if at == @course.length { @workers[i].activity = :pouring(@now + @course.pour) }
    } else if @workers[i + 1].activity is :returning and @workers[i + 1].at == at {
      @workers[i].activity = :giving(@now + @course.handover)
      @workers[i + 1].activity = :taking
    }
  }
}

fn Chain.walk(edit self, duration: Time) {
  claim @now == old @now + duration and @continues(old self)
  claim @has_walked(old self, duration, 0, @workers.size)
  claim rules.blames_only_neighbors(old self, self)

  // Whoever leads moves first, so that a follower can keep up.
  for i in reverse 0..@workers.size {
    invariant @has_walked(old self, duration, i, 0)
    invariant @has_blamed_carriers(old self, i)

    @carry(i, duration)
  }

  for i in 0..@workers.size {
    // Every carrier has moved by now.
    invariant @has_walked(old self, duration, 0, i)
    invariant @has_blamed_neighbors(old self, i)

    @walk_back(i, duration)
  }

  @now += duration
}

fn Chain.carry(edit self, i: Size, duration: Time) {
  require i < @workers.size
  claim @now == old @now and @continues(old self)

  if @workers[i].activity is not :carrying { return }
  at = @workers[i].at
  goal = at + @course.stride(@workers[i].speeds, at, :forward) * duration
  @workers[i].at = min(goal, @limit_ahead(i))
  if @workers[i].at != goal and i + 1 < @workers.size { @held_up += duration }
}

fn Chain.walk_back(edit self, i: Size, duration: Time) {
  require i < @workers.size
  claim @now == old @now and @continues(old self)

  if @workers[i].activity is not :returning { return }
  at = @workers[i].at
  goal = at - @course.stride(@workers[i].speeds, at, :back) * duration
  @workers[i].at = max(goal, @limit_behind(i))
  if @workers[i].at != goal and i > 0 { @held_up += duration }
}

fn Chain.limit_ahead(self, i: Size) -> Position {
  if i + 1 < @workers.size { min(@workers[i + 1].at, @course.leg_end(i)) } else { @course.length }
}

fn Chain.limit_behind(self, i: Size) -> Position {
  if i > 0 { max(@workers[i - 1].at, @course.leg_start(i)) } else { 0 }
}

fn Chain.finish_jobs(edit self) {
  proved require @now > 0
  claim @now == old @now and @continues(old self)
  claim @has_finished_jobs(old self, @workers.size) and @has_logged(old self, @workers.size)

  for i in 0..@workers.size {
    invariant @has_finished_jobs(old self, i)
    invariant @has_logged(old self, i)

    @finish_job(i)
  }
}

fn Chain.finish_job(edit self, i: Size) {
  require i < @workers.size
  proved require @now > 0
  claim @now == old @now and @continues(old self)

  match @workers[i].activity {
    :filling(end) if end <= @now => {
      @workers[i].pick_up()
      @filled += 1
    }
    :giving(end) if end <= @now => {
      @workers[i].let_go()
      @workers[i + 1].pick_up()
      @handovers.push(Handover { giver: i, at: @workers[i].at, time: @now })
    }
    :pouring(end) if end <= @now => {
      @workers[i].let_go()
      @emptied += 1
      @pours.push(@now)
    }
    else => {}
  }
}

fn Worker.pick_up(edit self) {
  @buckets += 1
  @activity = :carrying
}

fn Worker.let_go(edit self) {
  @buckets -= 1
  @activity = :returning
}
