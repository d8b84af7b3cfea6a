// Draws the changes of speed: a numbered line across a chart for each, and their key.
import markup
import ./labels
import ./layout { chart_height, chart_top, margin, pixels, route_left, route_width }
import ./lettering { text_width }
import ./plan { Person, Plan, Time }
import ./quantity { clock_text, speeds_text }
import ./scenery
import ./spacing { Range }

const font_size = 11
const label_height = 15.0
const key_indent = 15

// How far the labels are from the chart. Each line bends across this gap to reach its own.
const bend = 13.0

// The labels are beside the chart, where they hide no handover.
pub fn draw(plan: Plan, shown: Time) -> List<Html> {
  changes = plan.course.changes.filter(change => change.time <= shown)
  if changes.is_empty() { return [] }
  (top, height, right) = (F64(chart_top), F64(chart_height), route_left + route_width)
  levels = changes.map(change => top + scenery.y_of(change.time, shown))

  // If there are too many to stack, they're crowded together, and don't run out of the lane.
  gap = min(label_height, height / F64(changes.size))
  label_levels = spacing.spread(levels, gap, Range { low: top, high: top + height })

  var parts = List<Html>()
  for i, change in changes {
    (y, color) = (pixels(levels[i]), layout.color(plan.crew, change.person))
    parts.push("""
      <path class="change" d="M{route_left} {y}H{right}" stroke="#1e293b" stroke-dasharray="8 3"/>
      <path d="M{right} {y}L{right + bend - 2.0} {pixels(label_levels[i])}" stroke="{color}"/>
      <text x="{right + bend}" y="{pixels(label_levels[i] + 4.0)}" font-size="{font_size}" font-weight="700" fill="{color}">change {i + 1}</text>
      """)
  }

  parts
}

// The key to those numbers, and its height. A long name sends its speeds to a second row.
pub fn key(plan: Plan, names: Map<Person, Text>, top: Int) -> (List<Html>, Int) {
  var entries = List<Html>(), y = top
  x = margin + key_indent
  for i, change in plan.course.changes {
    who = labels.in_key(change.person, names[change.person])
    (lead, speeds) =
      ("Change {i + 1} at {clock_text(change.time)}: {who}", speeds_text(change.speeds))
    fits = x + text_width("{lead} changes to {speeds}", font_size) <= layout.width - margin
    rest: Text = if fits { " changes to {speeds}" } else { "" }
    entries.push("""
      <path d="M{margin} {y - 4}h10" stroke="{layout.color(plan.crew, change.person)}" stroke-width="3"/>
      <text x="{x}" y="{y}" font-size="{font_size}" fill="#475569"><tspan font-weight="700" fill="#1e293b">{lead}</tspan>{rest}</text>
      """)
    if not fits {
      y += layout.key_row_height
      entries.push(
        "<text x=\"{x}\" y=\"{y}\" font-size=\"{font_size}\" fill=\"#475569\">changes to {speeds}</text>\n"
      )
    }

    y += layout.key_row_height
  }

  (entries, y - top)
}
