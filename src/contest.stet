// Gives each lineup the same course and the same time, and ranks them.
import cores
import ./chain { Chain }
import ./lineups { Candidate }
import ./plan { Plan, Time }
import ./settling { Balance, Point }

// How one lineup did. It leaves out the handovers, since hundreds of trials are kept at once.
pub type Trial {
  pub readonly candidate: Candidate,
  pub readonly time: Time,
  pub readonly filled: Int,
  pub readonly delivered: Int,
  pub readonly carried: Int,
  pub readonly held_up: Int,
  pub readonly points: List<Point>,
}
  claim @filled == @delivered + @carried
  claim 0 <= @carried <= @candidate.lineup.size

pub fn Trial.balance(self) -> Balance { settling.balance(@points) }

// Lower is better. Among lineups that delivered as many, one that settles goes first, and then the
// one whose people get in each other's way least.
fn Trial.rank(self) -> (Int, Bool, Int) { (-@delivered, @balance() is not :settled(_), @held_up) }

fn run_trial(plan: Plan, candidate: Candidate) -> Trial {
  claim result.candidate == candidate and result.time == plan.time

  var chain = Chain(plan.course, candidate.lineup)
  chain.run_until(plan.time)
  Trial {
    candidate,
    time: chain.now,
    filled: chain.filled,
    delivered: chain.emptied,
    carried: chain.carried(),
    held_up: chain.held_up,
    points: settling.points(chain),
  }
}

// The trials, best first.
pub type Contest { pub readonly trials: List<Trial> }
  claim @trials.size > 0
  claim every i in 1..@trials.size { @trials[i - 1].delivered >= @trials[i].delivered }
  claim every trial in @trials { trial.time == @trials[0].time }

// Trials of the same rank stay in the order of their candidates.
pub fn Contest.new(plan: Plan, candidates: [Candidate]) -> Contest {
  require not candidates.is_empty()
  claim result.trials.size == candidates.size
  claim every candidate in candidates { result.trials.any(trial => trial.candidate == candidate) }
  claim every trial in result.trials { trial.time == plan.time }

  trials = cores.map(candidates, candidate => run_trial(plan, candidate))
  Contest { trials: trials.sorted_by(trial => trial.rank()) }
}

pub fn Contest.recommended(self) -> read Trial {
  claim @trials.has(result)
  claim every trial in @trials {
    trial.delivered <= result.delivered and trial.time == result.time
  }

  @trials[0]
}

// The recommended lineup, and then those that have a name, best first.
pub fn Contest.highlights(self) -> List<Trial> {
  [@recommended()] + @trials[1..].filter(trial => not trial.candidate.ideas.is_empty())
}
