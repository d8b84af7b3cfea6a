// Draws a lane's frame, with the lineup and its results for the whole run.
import markup
import ./contest { Trial }
import ./layout { margin, text_left, text_right, text_width, width }
import ./quantity { time_text }
import ./report

const badge = "Recommended:"
const heading_size = 15
const note_size = 12
const first_baseline = 24
const line_height = 20

// How far a note's baseline is below that of the heading above it.
const note_drop = 17

// The results are beside this many of the heading's lines, which stop short of them by the gap.
const corner_lines = 2
const corner_gap = 16

pub type Card {
  is_recommended: Bool,
  heading: List<Text>,  // its lines
  ideas: Text,
  delivered: Text,
  balance: Text,
}

pub fn Card.new(trial: Trial, is_recommended: Bool) -> Card {
  delivered = "{trial.delivered} delivered in {time_text(trial.time)}"
  balance = "{report.balance(trial)}, held up {report.held_up(trial)}"
  corner = max(text_width(delivered, heading_size), text_width(balance, note_size)) + corner_gap

  lineup = trial.candidate.lineup
  var pieces: List<Text> = if is_recommended { [badge] } else { [] }
  for i, person in lineup {
    pieces.push(if i + 1 < lineup.size { "{person.name}," } else { person.name })
  }

  Card {
    is_recommended,
    heading: wrap(pieces, corner),
    ideas: report.ideas(trial),
    delivered,
    balance,
  }
}

// No piece is split. One that's too wide to go beside the corner goes below it, even if that leaves
// a line empty.
fn wrap(pieces: [Text], corner: Int) -> List<Text> {
  var lines: List<List<Text>> = [[]]
  for piece in pieces {
    while not has_room(lines[lines.size - 1], lines.size <= corner_lines, piece, corner) {
      lines.push([])
    }

    lines[lines.size - 1].push(piece)
  }

  lines.map(line => line.join(" "))
}

// An empty line below the corner takes any piece, since no other line has more room.
fn has_room(line: [Text], is_beside_corner: Bool, piece: Text, corner: Int) -> Bool {
  spare = text_right - text_left - text_width((line + [piece]).join(" "), heading_size)
  if is_beside_corner { spare >= corner } else { spare >= 0 or line.is_empty() }
}

// The baseline of its lowest text.
pub fn Card.last_baseline(self) -> Int {
  first_baseline + (@heading.size - 1) * line_height + note_drop
}

pub fn Card.draw(self, height: Int) -> Html {
  var lines = List<Html>()
  for i, line in @heading {
    if line.is_empty() { continue }
    content: Html = if i == 0 and @is_recommended {
      "<tspan fill=\"#15803d\">{badge} </tspan>{line.trim_prefix(badge).trim_start()}"
    } else {
      "{line}"
    }

    lines.push("""
      <text x="{text_left}" y="{first_baseline + i * line_height}" font-size="{heading_size}" font-weight="700">{content}</text>
      """)
  }

  border = if @is_recommended { "#16a34a" } else { "#d5dde6" }
  """
    <rect x="{margin}" width="{width - 2 * margin}" height="{height}" rx="10" fill="#fff" stroke="{border}" stroke-width="1.5"/>
    {lines}
    <text x="{text_left}" y="{@last_baseline()}" font-size="{note_size}" fill="#64748b">{@ideas}</text>
    <text x="{text_right}" y="{first_baseline}" text-anchor="end" font-size="{heading_size}" font-weight="700">{@delivered}</text>
    <text x="{text_right}" y="{first_baseline + note_drop}" text-anchor="end" font-size="{note_size}" fill="#64748b">{@balance}</text>
    """
}
