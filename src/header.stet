// Draws what's above the lanes: the title, the caption and the keys.
import markup
import unicode/wrapping
import ./animation { Playback }
import ./contest { Contest }
import ./keys
import ./layout { margin, width }
import ./lettering { text_width }
import ./plan { Person }
import ./quantity { time_text }
import ./report

pub const title = "The self-balancing bucket chain"
const title_baseline = 36
const title_size = 22

const caption_baseline = 58
const caption_line_height = 19

// The extra room between the caption and the keys.
const key_gap = 8

// It keeps each starting place with its unit while the caption is wrapped.
const no_break_space = "\u{a0}"

// Returns the header and its height.
pub fn draw(contest: Contest, names: Map<Person, Text>, playback: Playback) -> (Html, Int) {
  var caption = List<Html>(), y = caption_baseline
  for line in caption_lines(contest, playback) {
    caption.push("<text x=\"{margin}\" y=\"{y}\" fill=\"#475569\">{line}</text>\n")
    y += caption_line_height
  }

  crew_top = y + key_gap
  (crew_key, crew_height) = keys.of_crew(contest.plan.crew, names, crew_top)
  changes_top = crew_top + crew_height
  (changes_key, changes_height) = keys.of_changes(contest.plan, names, changes_top)
  header: Html = """
    <text x="{margin}" y="{title_baseline}" font-size="{title_size}" font-weight="700">{title}</text>
    {caption}
    {crew_key}{changes_key}
    """
  (header, changes_top + changes_height)
}

fn caption_lines(contest: Contest, playback: Playback) -> List<Text> {
  part = if playback.shown < contest.plan.time {
    "The first {time_text(playback.shown)} is shown"
  } else {
    "Shown"
  }

  starts = report.starts_line(contest.plan.course, before_unit: no_break_space)
  caption = """
    {report.summary(contest)} {part} at {playback.speed}× speed.
    {starts}Each handover leaves a mark in the giver's color.
    Time runs down each chart, so a straight line is a point that has settled.
    People at one spot are drawn side by side. Marks show the true spots.
    """
  wrapping
    .at_spaces(caption, F64(width - 2 * margin), word => F64(text_width(word, layout.font_size)))
    .map(line => line.replace(no_break_space, " "))
}
