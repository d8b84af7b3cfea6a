// Where things go in the picture, in pixels, and their colors.
import unicode
import ./plan { Course, Person, Position }

pub const width = 1000
pub const margin = 24
pub const key_row_height = 20

pub const route_left = 120.0
pub const route_width = 760.0

// A lane shows one lineup, and its text stays between these.
pub const text_left = margin + 16
pub const text_right = width - text_left

// These are measured from a lane's ground, which is as far down as its labels need.
pub const chart_top = 20
pub const chart_height = 130
pub const lane_bottom = 182

const palette: List<Text> = [
  "#d1495b", "#2a9d8f", "#7b52ab", "#d98a00", "#3d5a80",
  "#5c8a1e", "#c2529f", "#8c5a3c", "#0096c7", "#6b7280",
]

// A person keeps their color in every lineup.
pub fn color(crew: [Person], person: Person) -> Str {
  palette[(crew.find(person) else panic("a lineup is made from the crew")) % palette.size]
}

pub fn x_of(course: Course, at: Position) -> F64 {
  route_left + route_width * F64(at) / F64(course.length)
}

// The room that a figure needs at its full size.
pub const figure_width = 26.0

// A large crew is drawn smaller, so that it never fills more than half of the route.
pub fn figure_scale(crew_size: Int) -> F64 {
  min(1.0, route_width / 2.0 / figure_width / F64(crew_size))
}

// The room that each figure of a crew needs.
pub fn figure_gap(crew_size: Int) -> F64 { figure_width * figure_scale(crew_size) }

const narrow = ascii_set("abcdefghijklnopqrstuvxyz0123456789 .,:'-/()")

// The room to leave for a text. Viewers' fonts differ, so it's enough for a wide, bold one: 110% of
// the font's size for each column, or 75% for a narrow one.
pub fn text_width(text: Str, font_size: Int) -> Int {
  percents = unicode.graphemes(text).map(letter => {
    if letter.size == 1 and narrow.has(letter[0]) {
      75
    } else {
      110 * unicode.display_width(letter)
    }
  })

  (percents.sum() * font_size).ceil_div(100)
}

// No character before Hebrew's runs from right to left.
const hebrew_start = '\u{590}'

// A name as it goes into the picture's text. The invisible marks around it have a viewer give it
// its own direction, and reorder nothing else with it. A plan's names can't hold such marks.
pub fn isolated(name: Str) -> Text {
  if name.chars.all(char => char < hebrew_start) { name } else { "\u{2068}{name}\u{2069}" }
}

// Rounds up to a whole pixel.
pub fn whole(value: F64) -> Int { value.ceil().to_int() else panic("a length is finite") }

pub fn pixels(value: F64) -> Text { value.to_fixed(1).without_trailing_zeros() }

// The multiples from 0 to `end` of the first step that needs no more than `most_gaps`.
pub fn ticks(end: Int, steps: [Int], most_gaps: Int) -> List<Int> {
  step =
    steps.first_where(each => each * most_gaps >= end) else panic("the last step is large enough")
  List.filled_by(end / step + 1, i => i * step)
}

expect ticks(30, [1, 2, 5, 10], 10) == [0, 5, 10, 15, 20, 25, 30]
expect ticks(7, [1, 2, 5, 10], 4) == [0, 2, 4, 6]
expect pixels(120.0) == "120" and pixels(0.26) == "0.3"
expect figure_scale(14) == 1.0 and figure_scale(30) < 0.5
expect text_width("Emma 1", 100) == 555 and text_width("e\u{301}消", 10) == 33
