// Chooses which lineups to try.
part proofs/lineups

import ./legs
import ./plan { Course, Lineup, Person, Plan, is_whole_crew }

// Six people have 720 orders, and each person more multiplies that.
const largest_crew_for_every_order = 6

pub table Idea        | label: Str {
  slowest_first       | "slowest first"
  fastest_first       | "fastest first"
  most_burdened_first | "most burdened first"
  as_entered          | "as entered"
  own                 | "your lineup"
}

// A lineup has no ideas if it's only there to complete the search.
pub data Candidate { lineup: Lineup, ideas: List<Idea> }

pub fn tries_every_order(plan: Plan) -> Bool { plan.crew.size <= largest_crew_for_every_order }

// Each lineup comes once, with every idea that led to it.
pub fn candidates(plan: Plan) -> List<Candidate> {
  proved require plan.has_whole_lineups()
  claim every candidate in result { is_whole_crew(candidate.lineup, plan.crew) }

  // The trainer's own orders are always tried.
  claim result.any(candidate => candidate.lineup == plan.crew)
  claim every lineup in plan.lineups { result.any(candidate => candidate.lineup == lineup) }

  slowest_first = by_speed(plan.crew)
  var ideas = Map<Lineup, List<Idea>>()
  ideas.get_or_insert(slowest_first, []).push(:slowest_first)
  ideas.get_or_insert(slowest_first.reversed(), []).push(:fastest_first)
  ideas.get_or_insert(by_burden(plan.crew), []).push(:most_burdened_first)
  ideas.get_or_insert(plan.crew, []).push(:as_entered)
  prove is_permutation(slowest_first.reversed(), plan.crew)
  for i, lineup in plan.lineups {
    invariant every tried, _ in ideas { is_permutation(tried, plan.crew) }
    invariant ideas.has(plan.crew) and every own in plan.lineups[..i] { ideas.has(own) }

    ideas.get_or_insert(lineup, []).push_unique(:own)
  }

  others = if tries_every_order(plan) {
    every_order(slowest_first)
  } else {
    neighbor_swaps(slowest_first)
  }

  prove every lineup in others { is_permutation(lineup, plan.crew) }
  for lineup in others {
    invariant every tried, _ in ideas { is_permutation(tried, plan.crew) }
    invariant ideas.has(plan.crew) and every own in plan.lineups { ideas.has(own) }

    if not ideas.has(lineup) { ideas[lineup] = [] }
  }

  prove every tried, _ in ideas { is_whole_crew(tried, plan.crew) } by {
    permutation_distinct(tried, plan.crew, person => person)
  }

  found = ideas.map((lineup, its_ideas) => Candidate { lineup, ideas: its_ideas })
  prove every tried, _ in ideas { found.any(candidate => candidate.lineup == tried) }
  found
}

fn by_speed(crew: [Person]) -> Lineup {
  claim is_permutation(result, crew)
  claim result.sorted((a, b) => is_slower(a, b))

  crew.sorted_by(person => (person.loaded, person.empty))
}

spec fn is_slower(a: Person, b: Person) -> Bool {
  a.loaded < b.loaded or (a.loaded == b.loaded and a.empty < b.empty)
}

// The theory of bucket brigades says that a chain balances itself if the burden falls from each
// person to the next. That's slowest first if everyone walks back equally fast, but can be quite
// another order if they don't.
fn by_burden(crew: [Person]) -> Lineup {
  claim is_permutation(result, crew)
  claim result.sorted((a, b) => is_more_burdened(a, b))

  // People who are equally burdened stay slowest first.
  claim every j in 0..result.size {
    every i in 0..j {
      is_more_burdened(result[i], result[j]) or not is_slower(result[j], result[i])
    }
  }

  var lineup = by_speed(crew)
  proof burdens_are_ordered(lineup)
  lineup.sort_with((a, b) => is_more_burdened(a, b))
  lineup
}

// A burden is the time that a bucket adds to someone's walk, per unit of distance, which is
// 1 / loaded - 1 / empty. The fractions are cross-multiplied, since floats would round a tie apart.
fn is_more_burdened(a: Person, b: Person) -> Bool {
  (a.empty - a.loaded) * (b.loaded * b.empty) > (b.empty - b.loaded) * (a.loaded * a.empty)
}

// A lineup for the course's stations, in which the quicker someone is, the longer their leg.
pub fn matched_to_legs(crew: [Person], course: Course) -> Lineup {
  claim is_permutation(result, crew)

  var people = by_speed(crew)
  people.sort_with((a, b) => has_longer_round_trip(a, b))
  places = legs.shortest_first(course)
  var placed = List.filled_by(people.size, i => (places[i], people[i]))
  prove placed.map(each => each.1) == people
  placed.sort_by(each => each.0)
  placed.map(each => each.1)
}

// A round trip takes 1 / loaded + 1 / empty, per unit of distance. It's cross-multiplied too.
fn has_longer_round_trip(a: Person, b: Person) -> Bool {
  (a.empty + a.loaded) * (b.loaded * b.empty) > (b.empty + b.loaded) * (a.loaded * a.empty)
}

fn every_order(people: [Person]) -> List<Lineup> {
  claim every order in result { is_permutation(order, people) }

  if people.is_empty() { return [[]] }
  var orders = List<Lineup>()
  for i, first in people {
    for rest in every_order(people[..i] + people[i + 1..]) { orders.push([first] + rest) }
  }

  orders
}

fn neighbor_swaps(lineup: Lineup) -> List<Lineup> {
  claim every order in result { is_permutation(order, lineup) }

  List.filled_by(lineup.size - 1, i => {
    var swapped = copy lineup
    swapped.swap(i, i + 1)
    swapped
  })
}
