import ./plan { Course }
import ./samples { meters, walker }

fn plan_for(crew: Lineup, lineups: List<Lineup> = []) -> Plan {
  Plan { course: Course { length: meters(10) }, crew, time: 1000, lineups }
}

test "the named lineups come first, and one that has two names comes once" {
  (slow, middle, fast) = (walker(500, 3000), walker(900, 1000), walker(900, 2000))
  own: Lineup = [middle, slow, fast]
  found = candidates(plan_for([fast, middle, slow], [own, own]))
  expect found[0] == Candidate { lineup: [slow, middle, fast], ideas: [:slowest_first] }
  expect found[1]
    == Candidate { lineup: [fast, middle, slow], ideas: [:fastest_first, :as_entered] }
  expect found[2] == Candidate { lineup: [slow, fast, middle], ideas: [:most_burdened_first] }
  expect found[3] == Candidate { lineup: own, ideas: [:own] }
  expect found[4..].all(candidate => candidate.ideas.is_empty())
}

test "a small crew tries every order, and a larger one swaps each pair of neighbors" {
  (size, count) = each((1, 1), (2, 2), (3, 6), (6, 720), (7, 2 + 6), (30, 2 + 29))
  crew = List.filled_by(size, i => walker(500 + i, 1000))
  found = candidates(plan_for(crew)).map(candidate => candidate.lineup)
  expect found.size == count and Set.of(found).size == count
  for lineup in found { expect lineup.sorted_by(person => person.loaded) == crew }
}

test "a larger crew's swaps start from slowest first, however it was entered" {
  slowest_first = List.filled_by(7, i => walker(500 + i, 1000))
  found = candidates(plan_for(slowest_first.reversed())).map(candidate => candidate.lineup)
  var swapped = copy slowest_first
  i = each(0..6)
  swapped.swap(i, i + 1)
  expect found.has(swapped)
}

fn lineup_for(idea: Idea, crew: Lineup) -> Lineup {
  found = candidates(plan_for(crew))
  candidate = found.first_where(each => each.ideas.has(idea)) else panic("it's always tried")
  candidate.lineup
}

// A bucket saves each of these 5/12 s a meter, but in floats the two come out a little different.
test "people who are equally burdened stay slowest first" {
  (slow, fast) = (walker(800, 600), walker(1200, 800))
  crew: Lineup = each([slow, fast], [fast, slow])
  expect lineup_for(:most_burdened_first, crew) == [slow, fast]
}

test "the smallest difference in burden still counts" {
  (slow, fast) = (walker(9998, 9997), walker(9999, 9998))
  expect lineup_for(:most_burdened_first, [slow, fast]) == [fast, slow]
}

// Each of these speeds divides 12 m into whole milliseconds, and many of their burdens tie.
const round_speeds: List<Int> = [400, 500, 600, 750, 800, 1000, 1200, 1500, 2000, 3000]

fn milliseconds_added(person: Person) -> Int {
  12_000_000 / person.loaded - 12_000_000 / person.empty
}

test "most burdened first goes by the time that a bucket adds, and then by speed" {
  crew = round_speeds.flat_map(loaded => round_speeds.map(empty => walker(loaded, empty)))
  expect lineup_for(:most_burdened_first, crew.reversed())
    == crew.sorted_by(person => (-milliseconds_added(person), person.loaded, person.empty))
}
