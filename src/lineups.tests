import ./plan { Course }
import ./samples { meters, walker }

fn plan_for(crew: Lineup, lineups: List<Lineup> = []) -> Plan {
  Plan { course: Course { length: meters(10) }, crew, time: 1000, lineups }
}

test "the named lineups come first, and one that has two names comes once" {
  (slow, middle, fast) = (walker(500, 3000), walker(900, 1000), walker(900, 2000))
  own: Lineup = [middle, slow, fast]
  found = candidates(plan_for([fast, middle, slow], [own, own]))
  expect found[0] == Candidate { lineup: [slow, middle, fast], ideas: [:slowest_first] }
  expect found[1]
    == Candidate { lineup: [fast, middle, slow], ideas: [:fastest_first, :as_entered] }
  expect found[2] == Candidate { lineup: [slow, fast, middle], ideas: [:most_burdened_first] }
  expect found[3] == Candidate { lineup: own, ideas: [:own] }
  expect found[4..].all(candidate => candidate.ideas.is_empty())
}

test "a small crew tries every order, and a larger one swaps each pair of neighbors" {
  (size, count) = each((1, 1), (2, 2), (3, 6), (6, 720), (7, 2 + 6), (30, 2 + 29))
  crew = List.filled_by(size, i => walker(500 + i, 1000))
  found = candidates(plan_for(crew)).map(candidate => candidate.lineup)
  expect found.size == count and Set.of(found).size == count
  for lineup in found { expect lineup.sorted_by(person => person.loaded) == crew }
}
