// Lemmas for the claims in lineups.stet.
part of lineups

// A sort's order is only known if its comparison is transitive.
proof fn burdens_are_ordered(people: [Person]) {
  claim is_strict_weak_order(people, (a, b) => is_more_burdened(a, b))

  prove every a in people {
    every b in people {
      every c in people {
        not is_more_burdened(a, c) or is_more_burdened(a, b) or is_more_burdened(b, c)
      }
    }
  } by {
    burden_is_between(a, b, c)
  }
}

proof fn burden_is_between(a: Person, b: Person, c: Person) {
  claim if is_more_burdened(a, c) { is_more_burdened(a, b) or is_more_burdened(b, c) }

  fractions_are_ordered(
    a.empty - a.loaded,
    a.loaded * a.empty,
    b.empty - b.loaded,
    b.loaded * b.empty,
    c.empty - c.loaded,
    c.loaded * c.empty,
  )
}

// If a / x <= b / y <= c / z, then a / x <= c / z.
proof fn fractions_are_ordered(a: Int, x: Int, b: Int, y: Int, c: Int, z: Int) {
  require x > 0, y > 0, z > 0
  claim if a * y <= b * x and b * z <= c * y { a * z <= c * x }
}
