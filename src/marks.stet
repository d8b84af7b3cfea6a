// Draws each handover in its giver's color, as a mark on the route and a dot in the chart.
import markup
import ./animation { Playback }
import ./chain { Handover }
import ./layout { chart_height, chart_top, pixels, width, x_of }
import ./plan { Course }
import ./scenery

// `colors` has one for each place in the lineup.
pub fn draw(course: Course, handovers: [Handover], colors: [Text], playback: Playback) -> Html {
  var marks = List<Html>(), lines = List<Html>()
  by_giver = handovers.group_by(handover => handover.giver)
  for i, color in colors {
    given = by_giver.get(i) else continue
    marks.push(route_marks(course, given, color, playback))
    lines.push(chart_line(course, given, color, playback))
  }

  "{marks}{chart(lines, playback)}"
}

// The marks are faint, so that they darken where they pile up.
fn route_marks(course: Course, handovers: [Handover], color: Str, playback: Playback) -> Html {
  var marks = List<Html>()
  for handover in handovers {
    x = pixels(x_of(course, handover.at))
    marks.push("<path class=\"mark\" d=\"M{x} 2v14\">{playback.appear_at(handover.time)}</path>\n")
  }

  "<g stroke=\"{color}\" stroke-width=\"2.5\" stroke-opacity=\"0.35\">{marks}</g>"
}

fn chart_line(course: Course, handovers: [Handover], color: Str, playback: Playback) -> Html {
  var dots = List<Html>(), points = List<Text>()
  for handover in handovers {
    x = pixels(x_of(course, handover.at))
    y = pixels(scenery.y_of(handover.time, playback.shown))
    dots.push("<circle cx=\"{x}\" cy=\"{y}\" r=\"1.8\"/>")
    points.push("{x},{y}")
  }

  """
    <polyline points="{points.join(" ")}" fill="none" stroke="{color}" stroke-opacity="0.45"/>
    <g fill="{color}">{dots}</g>
    """
}

// Every lane's chart is clipped by this, which uncovers its lines as time passes. It overlaps the
// chart by a dot's radius.
pub fn window(playback: Playback) -> Html {
  height = F64(chart_height + 4)
  """
    <clipPath id="so-far"><rect y="-2" width="{width}" height="{height}">{playback.grow(4.0, height)}</rect></clipPath>
    """
}

fn chart(lines: [Html], playback: Playback) -> Html {
  """
    <g transform="translate(0 {chart_top})" clip-path="url(#so-far)">{lines}</g>
    <g transform="translate(0 {chart_height})">{playback.sink(F64(chart_height))}
      <path d="M{layout.route_left} {chart_top}h{layout.route_width}" stroke="#64748b" stroke-dasharray="2 3"/>
    </g>
    """
}
