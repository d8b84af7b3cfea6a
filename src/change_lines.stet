// Draws a numbered line across a chart for each change of speed.
import markup
import ./layout { chart_height, chart_top, pixels, route_left, route_width }
import ./plan { Plan, Time }
import ./scenery
import ./spacing { Range }

const font_size = 11
const label_height = 15.0

// How far the labels are from the chart. Each line bends across this gap to reach its own.
const bend = 13.0

// The labels are beside the chart, where they hide no handover.
pub fn draw(plan: Plan, shown: Time) -> List<Html> {
  changes = plan.course.changes.filter(change => change.time <= shown)
  if changes.is_empty() { return [] }
  (top, height, right) = (F64(chart_top), F64(chart_height), route_left + route_width)
  levels = changes.map(change => top + scenery.y_of(change.time, shown))

  // If there are too many to stack, they're crowded together, and don't run out of the lane.
  gap = min(label_height, height / F64(changes.size))
  label_levels = spacing.spread(levels, gap, Range { low: top, high: top + height })

  var parts = List<Html>()
  for i, change in changes {
    (y, color) = (pixels(levels[i]), layout.color(plan.crew, change.person))
    parts.push("""
      <path class="change" d="M{route_left} {y}H{right}" stroke="#1e293b" stroke-dasharray="8 3"/>
      <path d="M{right} {y}L{right + bend - 2.0} {pixels(label_levels[i])}" stroke="{color}"/>
      <text x="{right + bend}" y="{pixels(label_levels[i] + 4.0)}" font-size="{font_size}" font-weight="700" fill="{color}">change {i + 1}</text>
      """)
  }

  parts
}
