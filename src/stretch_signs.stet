// Draws the slow stretches. Each is a band that hangs from a bracket, with its label on top.
import markup
import ./layout { chart_height, chart_top, pixels, text_left, text_right, x_of }
import ./lettering { isolated, text_width }
import ./plan { Course, Position, Stretch }
import ./quantity { distance_text }

const font_size = 11
const row_height = 26
const gap = 8.0

// `share` is how much of a text lies to the left of its x.
table Anchor | share: F64 {
  start      | 0.0
  middle     | 0.5
  end        | 1.0
}

// A stretch's label and bracket.
pub type Sign {
  stretch: Stretch,
  text: Text,
  anchor: Anchor,
  x: F64,
  left: F64,  // of the label and the bracket together
  right: F64,
  row: Int = 0,  // counted upward
}

fn Sign.new(course: Course, stretch: Stretch) -> Sign {
  text = "{isolated(stretch.name)} {stretch.percent}%"
  width = F64(text_width(text, font_size))
  (from, to) = (x_of(course, stretch.from), x_of(course, stretch.to))
  (anchor, x) = label_place(from, to, width)
  start = x - anchor.share * width
  Sign { stretch, text, anchor, x, left: min(from, start), right: max(to, start + width) }
}

// A label is centered if the lane has room. Otherwise it's anchored at its outer end, which keeps
// it over its bracket however narrow the viewer's font is.
fn label_place(from: F64, to: F64, width: F64) -> (Anchor, F64) {
  (left, middle, right) = (F64(text_left), (from + to) / 2.0, F64(text_right))
  if middle - width / 2.0 < left { return (:start, min(from, right - width)) }
  if middle + width / 2.0 > right { return (:end, max(to, left + width)) }
  (:middle, middle)
}

fn Sign.crowds(self, other: Sign) -> Bool {
  @row == other.row and @left < other.right + gap and other.left < @right + gap
}

// Each takes the lowest row with room. Short ones go first, so a bracket is below one that spans
// it.
pub fn signs(course: Course) -> List<Sign> {
  var placed = List<Sign>()
  for stretch in course.stretches.sorted_by(each => (each.to - each.from, each.from)) {
    var sign = Sign(course, stretch)
    while placed.any(other => sign.crowds(other)) { sign.row += 1 }
    placed.push(sign)
  }

  placed
}

pub fn height(signs: [Sign]) -> Int { signs.map(sign => (sign.row + 1) * row_height).max() else 0 }

// The signs start `headroom` above the ground. The bands fade as a group, so that however many
// overlap, they stay pale enough to read names on. The seams between them are white, since a
// colored line down the chart would look like a point that has settled.
pub fn draw(course: Course, signs: [Sign], headroom: Int) -> Html {
  bottom = chart_top + chart_height
  var bands = List<Html>(), seams = List<Html>(), outlines = List<Html>()
  for sign in signs {
    stretch = sign.stretch
    (from, to) = (x_of(course, stretch.from), x_of(course, stretch.to))
    (left, right) = (pixels(from), pixels(to))
    foot = -headroom - sign.row * row_height
    top = foot - 6
    bands.push("""
      <rect x="{left}" y="{top}" width="{pixels(to - from)}" height="{bottom - top}" fill="#f59e0b" opacity="0.45"><title>{isolated(stretch.name)}: {distance_text(stretch.from)} to {distance_text(stretch.to)}</title></rect>
      """)
    for edge in [stretch.from, stretch.to].filter(at => is_shared(course, at)) {
      seams.push("<path d=\"M{pixels(x_of(course, edge))} {top}V{bottom}\" stroke=\"#fff\"/>\n")
    }

    outlines.push("""
      <path d="M{left} 0H{right}" stroke="#b45309" stroke-width="4" stroke-dasharray="5 2"/>
      <path d="M{left} -7V2M{right} -7V2" stroke="#b45309" stroke-width="1.5"/>
      <path class="bracket" d="M{left} {foot}V{top}H{right}V{foot}" fill="none" stroke="#b45309" stroke-width="1.5"/>
      <text x="{pixels(sign.x)}" y="{top - 4}" text-anchor="{sign.anchor.name}" font-size="{font_size}" fill="#92400e">{sign.text}</text>
      """)
  }

  "<g opacity=\"0.3\">{bands}</g>\n<g stroke-width=\"2\">{seams}</g>\n{outlines}"
}

fn is_shared(course: Course, at: Position) -> Bool {
  course.stretches.count(stretch => stretch.from <= at <= stretch.to) > 1
}
