// The measures and colors that the parts of the picture share. Lengths are in pixels.
import ./plan { Course, Person, Position }

pub const width = 1000
pub const margin = 24

// The size of any text that doesn't give its own.
pub const font_size = 13

pub const route_left = 120.0
pub const route_width = 760.0

// A lane shows one lineup, and its text stays between these.
pub const text_left = margin + 16
pub const text_right = width - text_left

// These are measured from a lane's ground, which is as far down as its labels need.
pub const chart_top = 20
pub const chart_height = 130

const palette: List<Text> = [
  "#d1495b", "#2a9d8f", "#7b52ab", "#d98a00", "#3d5a80",
  "#5c8a1e", "#c2529f", "#8c5a3c", "#0096c7", "#6b7280",
]

// A person keeps their color in every lineup.
pub fn color(crew: [Person], person: Person) -> Str {
  palette[(crew.find(person) else panic("a lineup is made from the crew")) % palette.size]
}

pub fn x_of(course: Course, at: Position) -> F64 {
  route_left + route_width * F64(at) / F64(course.length)
}

// The room that a figure needs at its full size.
pub const figure_width = 26.0

// A large crew is drawn smaller, so that it never fills more than half of the route.
pub fn figure_scale(crew_size: Int) -> F64 {
  min(1.0, route_width / 2.0 / figure_width / F64(crew_size))
}

// The room that each figure of a crew needs.
pub fn figure_gap(crew_size: Int) -> F64 { figure_width * figure_scale(crew_size) }

// Rounds up to a whole pixel.
pub fn whole(value: F64) -> Int { value.ceil().to_int() else panic("a length is finite") }

pub fn pixels(value: F64) -> Text { value.to_fixed(1).without_trailing_zeros() }

expect pixels(120.0) == "120" and pixels(0.26) == "0.3"
expect figure_scale(14) == 1.0 and figure_scale(30) < 0.5
