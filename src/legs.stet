// Compares the legs between stations by how long they take to walk.
import big { Nat }
import ./plan { Course, Percent }

// Every percentage divides this, so lengths that are scaled by it are whole, and compare exactly.
// Even the least such number is too large for an i128.
const scale = factorial(100)

fn factorial(n: u64) -> Nat {
  var product = Nat.from_u64(1)
  for factor in 1..=n { product = product.mul(Nat.from_u64(factor)) }
  product
}

// What a nanometer counts as, on ground where people keep this much of their speed.
fn weight(percent: Percent) -> Nat {
  division = scale.div_rem(Nat.from_u64(u64(percent))) else panic("a percentage isn't 0")
  division.quotient
}

fn weighted_length(course: Course, i: Size) -> Nat {
  var total = Nat.zero(), at = course.leg_start(i)
  while at < course.leg_end(i) {
    distance = course.distance_to_edge(i, at, :forward)
    total = total.add(weight(course.percent_kept(at, :forward)).mul(Nat.from_u64(u64(distance))))
    at += distance
  }

  total
}

// The legs' places in the lineup. A meter that's slowed to P% counts as 100 / P meters, and equals
// go from the source.
pub fn shortest_first(course: Course) -> List<Int> {
  var legs = List.filled_by(course.stations.size + 1, i => (i, weighted_length(course, i)))
  legs.sort_with((a, b) => a.1.compare(b.1) < 0)
  legs.map(leg => leg.0)
}
