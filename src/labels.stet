// Shortens a crew's names for the picture.
import unicode
import ./plan { Person }

// A different label for each person. Long names lose their ends, or else their middles. If that
// would still make two alike, they stay whole, and take more than `columns`.
pub fn short_names(crew: [Person], columns: Int) -> Map<Person, Text> {
  without_ends = Map.of(crew, person => (person, unicode.truncate(person.name, columns)))
  if are_distinct(without_ends) { return without_ends }
  without_middles = Map.of(crew, person => (person, cut_middle(person.name, columns)))
  if are_distinct(without_middles) { return without_middles }
  Map.of(crew, person => (person, person.name))
}

fn are_distinct(labels: Map<Person, Text>) -> Bool { Set.of(labels.values()).size == labels.size }

fn cut_middle(name: Str, columns: Int) -> Text {
  if unicode.display_width(name) <= columns { return name }
  unicode.truncate(name, columns / 2) + unicode.truncate_start(name, columns - columns / 2, "")
}

test "long names are cut where that leaves them different" {
  (names, expected): (List<Text>, List<Text>) = each(
    (["Ana", "Christopher Adams"], ["Ana", "Christoph…"]),
    (["Ana", "Volunteer 1", "Volunteer 11"], ["Ana", "Volu…eer 1", "Volu…er 11"]),
    (
      ["Volunteer 1 (north)", "Volunteer 2 (north)"],
      ["Volunteer 1 (north)", "Volunteer 2 (north)"],
    ),
  )
  crew = names.map(name => Person { name, loaded: 1000, empty: 1000 })
  expect short_names(crew, 10).values() == expected
}
