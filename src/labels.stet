// Chooses each figure's label, and a place for it that's clear even when the whole crew queues.
import unicode
import ./layout { figure_width, route_left, route_width, whole }
import ./lettering { isolated, text_width }
import ./plan { Person }

pub const font_size = 11

// Neighbors are never drawn closer than this.
const spacing = whole(figure_width)

// The room on each side of a label.
const padding = 3

// How far a label may reach from its figure. Backward, it stops short of the figure behind.
// Forward, it has to stay in the lane at the far end of the route.
const reach_back = spacing - padding
const reach_forward = layout.width - layout.margin - whole(route_left + route_width) - padding

fn fits(name: Str) -> Bool { text_width(name, font_size) <= reach_back + reach_forward }

// A viewer shows a run of spaces as one, and doesn't show some characters at all.
fn as_shown(name: Str) -> Text {
  visible = name.char_list().filter(char => not unicode.is_default_ignorable(char))
  unicode.words(visible.map(char => "{char}").join("")).join(" ")
}

// A different label for each person. It's their name, unless that doesn't fit or looks like
// another's. Then it's a tag, which no name is like, since a plan's names can't hold a #.
pub fn choose(crew: [Person]) -> Map<Person, Text> {
  alike = crew.group_by(person => as_shown(person.name))
  var labels = Map<Person, Text>()
  for i, person in crew {
    is_usable = fits(person.name) and alike[as_shown(person.name)].size == 1
    labels[person] = if is_usable { person.name } else { "#{i + 1}" }
  }

  labels
}

// A person's whole name, after their tag if they have one.
pub fn in_key(person: Person, label: Str) -> Text {
  name = isolated(person.name)
  if label == person.name { name } else { "{label} {name}" }
}

// A label on a pole that rises from its figure's head. `left` and `right` are measured from the
// pole, and rows are counted upward.
pub data Flag { text: Text, left: Int, right: Int, row: Int = 0 }

// A label that's too long to center sticks out forward. It starts close to its own pole if it can,
// so that it doesn't seem to hang from the one behind.
fn Flag.new(text: Str) -> Flag {
  width = text_width(text, font_size)
  half = width.ceil_div(2)
  if half <= reach_back { return Flag { text, left: -half, right: half } }
  left = (reach_forward - width).clamp(-reach_back, -2 * padding)
  Flag { text, left, right: left + width }
}

pub fn Flag.is_centered(self) -> Bool { @left == -@right }

// Whether, in a queue, it's in the way of the pole or the label that's this many places ahead.
fn Flag.blocks(self, other: Flag, places: Int) -> Bool {
  past_pole = @right + padding - places * spacing
  (@row < other.row and past_pole > 0) or (@row == other.row and past_pole > other.left - padding)
}

// Takes a lineup's labels, from the source. Each gets the lowest row that blocks nobody ahead, so
// long names form a staircase.
pub fn flags(texts: [Text]) -> List<Flag> {
  claim result.size == texts.size and every i in 0..texts.size { result[i].text == texts[i] }
  claim every j in 0..result.size {
    every i in 0..j { are_clear(result[i], result[j], (j - i) * spacing) }
  }

  var raised = texts.map(text => Flag(text))
  for i in reverse 0..raised.size {
    invariant every j in i..raised.size {
      every k in i..j { are_clear(raised[k], raised[j], (j - k) * spacing) }
    }

    raised[i].row = lowest_row(raised, i)
  }

  raised
}

// Whether, with their figures this far apart, neither label is on the other or on its pole.
spec fn are_clear(behind: Flag, ahead: Flag, distance: Int) -> Bool {
  if behind.row == ahead.row {
    behind.right < distance + ahead.left
  } else if behind.row < ahead.row {
    behind.right < distance
  } else {
    distance + ahead.left > 0
  }
}

fn lowest_row(lineup: [Flag], place: Int) -> Int {
  claim every j in place + 1..lineup.size {
    not Flag { ..lineup[place], row: result }.blocks(lineup[j], j - place)
  }

  var flag = copy lineup[place]
  while not every j in place + 1..lineup.size { not flag.blocks(lineup[j], j - place) } {
    flag.row += 1
  }

  flag.row
}

test "a name is only replaced if it's too wide, or looks like another" {
  (names, expected): (List<Text>, List<Text>) = each(
    (["Ana", "Christopher Adams", "2"], ["Ana", "#2", "2"]),
    (["Ana", "Volunteer 1", "Volunteer 11"], ["Ana", "Volunteer 1", "Volunteer 11"]),
    (["Volunteer 1 (north)", "Volunteer 2 (north)"], ["#1", "#2"]),
    (["Ana B", "Ana  B", "Ana\u{a0}B", "An\u{ad}a B", "Ana C"], ["#1", "#2", "#3", "#4", "Ana C"]),
  )
  crew = names.map(name => Person { name, loaded: 1000, empty: 1000 })
  expect choose(crew).values() == expected
}

test "labels are only raised as far as they need" {
  (texts, rows): (List<Text>, List<Int>) = each(
    (["A", "B", "C"], [0, 0, 0]),
    (["Ben", "Dev", "Ana", "Cleo"], [1, 0, 1, 0]),
    (["Benjamin", "Dominic", "Alexandra", "Charlotte"], [3, 2, 1, 0]),
    (["Ana", "Alexandra", "Ben"], [0, 1, 0]),
  )
  expect flags(texts).map(flag => flag.row) == rows
}
