// Gives each lineup the same course and the same time, and ranks them.
import cores
import ./chain { Chain, run }
import ./lineups { Candidate }
import ./periods { Period, deliveries_add_up, last_points, settled_when_last_judged, split }
import ./plan { Course, Lineup, Plan, Position, Time, is_whole_crew }
import ./settling { Balance, Point }

// How one lineup did. It leaves out the handovers, since hundreds of trials are kept at once.
pub type Trial {
  pub readonly candidate: Candidate,
  pub readonly time: Time,
  pub readonly filled: Int,
  pub readonly delivered: Int,
  pub readonly carried: Int,
  pub readonly held_up: Int,
  pub readonly points: List<Point>,  // in the last period
  settled_when_last_judged: Bool,
}
  claim @filled == @delivered + @carried
  claim 0 <= @carried <= @candidate.lineup.size

pub fn Trial.balance(self) -> Balance { settling.balance(@points) }

// A trial doesn't keep its run, so the few whose periods are reported are run again.
pub fn Trial.replay(self, course: Course) -> Chain {
  proved require @describes(run(course, @candidate.lineup, @time))
  claim result == run(course, @candidate.lineup, @time) and result.emptied == @delivered
  claim if split(course, @time) returns periods {
    periods.sum(period => period.pours_in(result)) == @delivered
  } by {
    deliveries_add_up(split(course, @time), result, @time)
  }

  run(course, @candidate.lineup, @time)
}

// Best first. A lineup had settled earlier if its last period is too few to tell, but it had
// settled in the latest that could be judged.
type Standing = settled | settled_earlier | not_settled

fn Trial.standing(self) -> Standing {
  match @balance() {
    :settled(_) => :settled
    :too_few if @settled_when_last_judged => :settled_earlier
    :too_few | :moving | :alone => :not_settled
  }
}

// Lower is better. Lineups that delivered as many go by their standing, and then by how little
// their people get in each other's way.
fn Trial.rank(self) -> (Int, Int, Int) { (-@delivered, Int(@standing()), @held_up) }

// Whether every number in this trial is the one that the chain ended with.
pub spec fn Trial.describes(self, chain: Chain) -> Bool {
  periods = split(chain.course, chain.now)
  @time == chain.now
    and @filled == chain.filled
    and @delivered == chain.emptied
    and @held_up == chain.held_up
    and @points == last_points(periods, chain)
    and @settled_when_last_judged == settled_when_last_judged(periods, chain)
}

spec fn Trial.tie_group(self) -> Int {
  if settling.are_settled(@points) { return 1 }
  if @points.has(:too_few) and @settled_when_last_judged { 2 } else { 3 }
}

spec fn Trial.wins_tie_with(self, other: Trial) -> Bool {
  @tie_group() < other.tie_group()
    or (@tie_group() == other.tie_group() and @held_up < other.held_up)
}

fn run_trial(course: Course, candidate: Candidate, time: Time, periods: [Period]) -> Trial {
  require course.suits(candidate.lineup.size)
  proved require periods == split(course, time)
  claim result.candidate == candidate and result.time == time
  claim result.describes(run(course, candidate.lineup, time))

  chain = run(course, candidate.lineup, time)
  Trial {
    candidate,
    time: chain.now,
    filled: chain.filled,
    delivered: chain.emptied,
    carried: chain.carried(),
    held_up: chain.held_up,
    points: last_points(periods, chain),
    settled_when_last_judged: settled_when_last_judged(periods, chain),
  }
}

fn run_trials(course: Course, candidates: [Candidate], time: Time) -> List<Trial> {
  claim result.size == candidates.size and every i, trial in result {
    trial.candidate == candidates[i]
      and trial.time == time
      and course.suits(trial.candidate.lineup.size)
      and trial.describes(run(course, trial.candidate.lineup, time))
  }

  periods = split(course, time)
  cores.map(candidates, candidate => run_trial(course, candidate, time, periods))
}

// The best that was tried with a set of stations. Its course is the plan's, with those stations.
pub type Stationed { pub readonly course: Course, pub readonly trial: Trial }
  claim @course.suits(@trial.candidate.lineup.size)
  claim @trial.describes(run(@course, @trial.candidate.lineup, @trial.time))

// Whether it's the run of the lineup that delivers most with these stations. That's the first of
// `ranked` to do so, unless a large crew delivers more when it's matched to the legs.
spec fn Stationed.is_best(self, plan: Plan, stations: [Position], ranked: [Trial]) -> Bool {
  @course == (Course { ..plan.course, stations })
    and @trial.time == plan.time
    and ranked.all(other => @course.suits(other.candidate.lineup.size))
    and if lineups.tries_every_order(plan) {
      @is_first_best_of(ranked)
    } else {
      matched = lineups.matched_to_legs(plan.crew, @course)
      @course.suits(matched.size)
        and @delivered_by(matched) <= @trial.delivered
        and (@is_first_best_of(ranked) or (@trial.candidate.lineup == matched and @beats(ranked)))
    }
}

spec fn Stationed.delivered_by(self, lineup: Lineup) -> Int {
  run(@course, lineup, @trial.time).emptied
}

spec fn Stationed.is_first_best_of(self, ranked: [Trial]) -> Bool {
  any best in 0..ranked.size {
    ranked[best].candidate == @trial.candidate and every i, other in ranked {
      emptied = @delivered_by(other.candidate.lineup)
      emptied < @trial.delivered or (emptied == @trial.delivered and i >= best)
    }
  }
}

spec fn Stationed.beats(self, ranked: [Trial]) -> Bool {
  every other in ranked { @delivered_by(other.candidate.lineup) < @trial.delivered }
}

fn try_stations(plan: Plan, stations: [Position], ranked: [Trial]) -> Stationed {
  proved require every trial in ranked { is_whole_crew(trial.candidate.lineup, plan.crew) }
  proved require plan.crew.all_distinct(person => person)
  claim result.is_best(plan, stations, ranked)
  claim is_whole_crew(result.trial.candidate.lineup, plan.crew)

  course = Course { ..plan.course, stations }
  var candidates = ranked.map(trial => trial.candidate)
  if not lineups.tries_every_order(plan) {
    // It goes last, so that it loses any tie.
    candidates.push(Candidate { lineup: lineups.matched_to_legs(plan.crew, course), ideas: [] })
  }

  trials = run_trials(course, candidates, plan.time)
  best = trials.find_max_by(trial => trial.delivered) else panic("some lineup was tried")
  Stationed { course, trial: trials[best] }
}

fn try_all_stations(plan: Plan, ranked: [Trial]) -> List<Stationed> {
  proved require every trial in ranked { is_whole_crew(trial.candidate.lineup, plan.crew) }
  proved require plan.crew.all_distinct(person => person)
  claim result.size == plan.stations.size
  claim every i in 0..result.size { result[i].is_best(plan, plan.stations[i], ranked) }
  claim every best in result { is_whole_crew(best.trial.candidate.lineup, plan.crew) }

  plan.stations.map(stations => try_stations(plan, stations, ranked))
}

// A plan's trials, best first. Those with stations are only a comparison, and are kept apart.
pub type Contest {
  pub readonly plan: Plan,
  pub readonly trials: List<Trial>,
  pub readonly stationed: List<Stationed>,
}
  claim @trials.size > 0
  claim every i in 1..@trials.size { @trials[i - 1].delivered >= @trials[i].delivered }
  claim every trial in @trials { trial.time == @plan.time }

  // Of those that delivered the most, none has a better right to be first.
  claim every trial in @trials {
    if trial.delivered == @trials[0].delivered { not trial.wins_tie_with(@trials[0]) }
  }

  // Each lineup has the whole crew, once each.
  claim every trial in @trials { is_whole_crew(trial.candidate.lineup, @plan.crew) }
  claim every best in @stationed { is_whole_crew(best.trial.candidate.lineup, @plan.crew) }

  // Each trial is its own lineup's run, on the plan's course.
  claim every trial in @trials {
    trial.describes(run(@plan.course, trial.candidate.lineup, @plan.time))
  }

  // Each of those runs began at the plan's starting places, with empty hands.
  claim every trial in @trials {
    every i, worker in Chain(@plan.course, trial.candidate.lineup).workers {
      worker.buckets == 0 and worker.at == (@plan.course.starts.get(i) else 0)
    }
  }

  // Each set of stations has its best lineup, in the plan's order.
  claim @stationed.size == @plan.stations.size
    and every i in 0..@stationed.size { @stationed[i].is_best(@plan, @plan.stations[i], @trials) }

// Trials of the same rank stay in the order of their candidates.
pub fn Contest.new(plan: Plan, candidates: [Candidate]) -> Contest {
  require not candidates.is_empty()
  proved require every candidate in candidates { is_whole_crew(candidate.lineup, plan.crew) }
  claim result.plan == plan and result.trials.size == candidates.size
  claim every candidate in candidates { result.trials.any(trial => trial.candidate == candidate) }

  trials = run_trials(plan.course, candidates, plan.time)
  ranked = trials.sorted_by(trial => trial.rank())
  Contest { plan, trials: ranked, stationed: try_all_stations(plan, ranked) }
}

pub fn Contest.recommended(self) -> read Trial {
  claim @trials.has(result)
  claim every trial in @trials {
    trial.delivered <= result.delivered and trial.time == result.time
  }

  // No lineup that was tried would deliver more on the plan's course, in the plan's time.
  claim every trial in @trials {
    run(@plan.course, trial.candidate.lineup, @plan.time).emptied
      <= run(@plan.course, result.candidate.lineup, @plan.time).emptied
  }

  @trials[0]
}

// The recommended lineup, and then those that have a name, best first.
pub fn Contest.highlights(self) -> List<Trial> {
  claim result.first() == @recommended()
  claim every trial in result { @trials.has(trial) }
  claim every trial in @trials { trial.candidate.ideas.is_empty() or result.has(trial) }

  [@recommended()] + @trials[1..].filter(trial => not trial.candidate.ideas.is_empty())
}
