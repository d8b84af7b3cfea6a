// Draws a lane's frame, with the lineup and its results for the whole run.
import markup
import ./contest { Stationed, Trial }
import ./layout { margin, text_left, text_right, width }
import ./lettering { isolated, text_width }
import ./placement
import ./quantity { distance_text, time_text }
import ./report

const heading_size = 15
const note_size = 12
const first_baseline = 24
const line_height = 20

// How far a note's baseline is below that of the heading or the note above it.
const note_drop = 17

// The results are beside this many of the heading's lines, which stop short of them by the gap.
const corner_lines = 2
const corner_gap = 16

data Badge { text: Text, color: Text }

const recommended_badge = Badge { text: "Recommended:", color: "#15803d" }
const stations_badge = Badge { text: "With stations", color: "#1d4ed8" }

table Kind    | badge: Badge?     | border: Str {
  recommended | recommended_badge | "#16a34a"
  other       | none              | "#d5dde6"
  stationed   | stations_badge    | "#60a5fa"
}

// One line of a heading. Only the first has a badge, which comes before its pieces.
data Line { badge: Badge? = none, pieces: List<Text> = [] }

pub type Card {
  kind: Kind,
  heading: List<Line>,
  notes: List<Text>,  // a line each
  delivered: Text,
  balance: Text,
}

pub fn Card.new(trial: Trial, is_recommended: Bool) -> Card {
  balance = "{report.balance(trial)}, held up {report.held_up(trial)}"
  Card.of(
    if is_recommended { :recommended } else { :other },
    [],
    trial,
    [report.ideas(trial)],
    balance,
  )
}

pub fn Card.with_stations(stationed: Stationed, tried_every_order: Bool) -> Card {
  (course, trial) = (stationed.course, stationed.trial)
  places = ["at"] + listed(course.stations.map(at => distance_text(at)), ":")
  best = if tried_every_order {
    "the best lineup for these stations"
  } else {
    "the best of those tried"
  }

  moved = if course.moved_starts() is none {
    ""
  } else {
    ", with starting places moved into each person's leg"
  }

  var notes: List<Text> = [best + moved]
  if placement.has_short_leg(course) { notes.push("short legs can push figures past their posts") }
  Card.of(:stationed, places, trial, notes, "held up {report.held_up(trial)}")
}

// The items with a comma after each, and `end` after the last.
fn listed(items: [Text], end: Str) -> List<Text> {
  List.filled_by(items.size, i => items[i] + if i + 1 < items.size { "," } else { end })
}

// `lead` follows the badge. If there is one, the lineup starts on a new line.
fn Card.of(kind: Kind, lead: [Text], trial: Trial, notes: [Text], balance: Text) -> Card {
  delivered = "{trial.delivered} delivered in {time_text(trial.time)}"
  corner = max(text_width(delivered, heading_size), text_width(balance, note_size)) + corner_gap

  names = listed(trial.candidate.lineup.map(person => isolated(person.name)), "")
  var heading: List<Line> = [Line { badge: kind.badge }]
  if not lead.is_empty() {
    add_pieces(edit heading, lead, corner)
    heading.push(Line {})
  }

  add_pieces(edit heading, names, corner)
  Card { kind, heading, notes, delivered, balance }
}

// No piece is split. One that's too wide to go beside the corner goes below it, even if that leaves
// a line empty.
fn add_pieces(edit lines: List<Line>, pieces: [Text], corner: Int) {
  for piece in pieces {
    while not lines[lines.size - 1].has_room(piece, lines.size <= corner_lines, corner) {
      lines.push(Line {})
    }

    lines[lines.size - 1].pieces.push(piece)
  }
}

fn Line.is_empty(self) -> Bool { @badge is none and @pieces.is_empty() }

// An empty line below the corner takes any piece, since no other line has more room.
fn Line.has_room(self, piece: Text, is_beside_corner: Bool, corner: Int) -> Bool {
  lead = if @badge is some(badge) { "{badge.text} " } else { "" }
  spare = text_right - text_left - text_width(lead + (@pieces + [piece]).join(" "), heading_size)
  if is_beside_corner { spare >= corner } else { spare >= 0 or @is_empty() }
}

fn Line.content(self) -> Html {
  badge = @badge else return "{@pieces.join(" ")}"
  "<tspan fill=\"{badge.color}\">{badge.text} </tspan>{@pieces.join(" ")}"
}

fn Card.note_baseline(self, i: Int) -> Int {
  first_baseline + (@heading.size - 1) * line_height + (i + 1) * note_drop
}

// The baseline of its lowest text.
pub fn Card.last_baseline(self) -> Int { @note_baseline(@notes.size - 1) }

pub fn Card.draw(self, height: Int) -> Html {
  var lines = List<Html>()
  for i, line in @heading {
    if line.is_empty() { continue }
    lines.push("""
      <text x="{text_left}" y="{first_baseline + i * line_height}" font-size="{heading_size}" font-weight="700">{line.content()}</text>
      """)
  }

  for i, note in @notes {
    lines.push("""
      <text x="{text_left}" y="{@note_baseline(i)}" font-size="{note_size}" fill="#64748b">{note}</text>
      """)
  }

  """
    <rect x="{margin}" width="{width - 2 * margin}" height="{height}" rx="10" fill="#fff" stroke="{@kind.border}" stroke-width="1.5"/>
    {lines}
    <text x="{text_right}" y="{first_baseline}" text-anchor="end" font-size="{heading_size}" font-weight="700">{@delivered}</text>
    <text x="{text_right}" y="{first_baseline + note_drop}" text-anchor="end" font-size="{note_size}" fill="#64748b">{@balance}</text>
    """
}
