// Draws a contest as an SVG, with a lane for the recommended lineup and for each one with a name.
import markup
import unicode
import ./chain { Chain, Handover }
import ./contest { Contest, Trial }
import ./layout { chart_top, ground, lane_height, margin, pixels, width, x_of }
import ./plan { Plan, Time }
import ./quantity { speed_text, time_text }
import ./report
import ./scenery

const legend_top = 104
const legend_columns = 3
const legend_row_height = 20
const lane_gap = 14

// Shows the first `shown` of each lineup's run.
pub fn svg(plan: Plan, contest: Contest, shown: Time) -> Text {
  require 0 < shown <= plan.time

  var top = legend_top + plan.crew.size.ceil_div(legend_columns) * legend_row_height
  var lanes = List<Html>()
  for i, trial in contest.highlights() {
    lanes.push("<g transform=\"translate(0 {top})\">{lane(plan, trial, i == 0, shown)}</g>\n")
    top += lane_height + lane_gap
  }

  picture: Html = """
    <svg xmlns="http://www.w3.org/2000/svg" viewBox="0 0 {width} {top}" font-family="system-ui, sans-serif" font-size="13" fill="#1e293b">
    <title>The self-balancing bucket chain</title>
    <rect width="{width}" height="{top}" fill="#eef2f6"/>
    {heading(plan, contest, shown)}
    {legend(plan)}
    {lanes}</svg>
    """
  picture.xml() + "\n"
}

fn heading(plan: Plan, contest: Contest, shown: Time) -> Html {
  part = if shown < plan.time { " The first {time_text(shown)} is shown." } else { "" }
  """
    <text x="{margin}" y="36" font-size="22" font-weight="700">The self-balancing bucket chain</text>
    <text x="{margin}" y="58" fill="#475569">{report.summary(plan, contest)}{part}</text>
    <text x="{margin}" y="77" fill="#475569">Each handover leaves a mark in the giver's color. Time runs down each chart, so a straight line is a point that has settled.</text>
    """
}

fn legend(plan: Plan) -> List<Html> {
  var entries = List<Html>()
  for i, person in plan.crew {
    x = margin + i % legend_columns * (width - 2 * margin) / legend_columns
    y = legend_top + i / legend_columns * legend_row_height
    entries.push("""
      <circle cx="{x + 5}" cy="{y - 4}" r="5" fill="{layout.color(plan.crew, person)}"/>
      <text x="{x + 15}" y="{y}" font-size="11" fill="#475569"><tspan font-weight="700" fill="#1e293b">{unicode.truncate(person.name, 18)}</tspan> loaded {speed_text(person.loaded)}, empty {speed_text(person.empty)}</text>
      """)
  }

  entries
}

fn lane(plan: Plan, trial: Trial, is_recommended: Bool, shown: Time) -> Html {
  var chain = Chain(plan.course, trial.candidate.lineup)
  chain.run_until(shown)
  border = if is_recommended { "#16a34a" } else { "#d5dde6" }
  """
    <rect x="{margin}" width="{width - 2 * margin}" height="{lane_height}" rx="10" fill="#fff" stroke="{border}" stroke-width="1.5"/>
    {lane_heading(trial, is_recommended)}
    {scenery.draw(plan.course, shown)}
    {marks(plan, trial, chain.handovers, shown)}
    """
}

fn lane_heading(trial: Trial, is_recommended: Bool) -> Html {
  badge: Html = if is_recommended { `<tspan fill="#15803d">Recommended: </tspan>` } else { "" }
  (left, right) = (margin + 16, width - margin - 16)
  """
    <text x="{left}" y="24" font-size="15" font-weight="700">{badge}{unicode.truncate(report.names(trial), 60)}</text>
    <text x="{left}" y="41" font-size="12" fill="#64748b">{report.ideas(trial)}</text>
    <text x="{right}" y="24" text-anchor="end" font-size="15" font-weight="700">{trial.delivered} delivered in {time_text(trial.time)}</text>
    <text x="{right}" y="41" text-anchor="end" font-size="12" fill="#64748b">{report.balance(trial)}, held up {report.held_up(trial)}</text>
    """
}

// Each handover is a mark on the route, and a dot on its pair's line in the chart.
fn marks(plan: Plan, trial: Trial, handovers: [Handover], shown: Time) -> List<Html> {
  var pairs = List<Html>()
  for giver, theirs in handovers.group_by(handover => handover.giver) {
    var on_route = List<Html>(), dots = List<Html>(), line = List<Text>()
    for handover in theirs {
      x = pixels(x_of(plan.course, handover.at))
      y = pixels(scenery.y_of(handover.time, shown))
      on_route.push("<path d=\"M{x} {ground + 2}v14\"/>")
      dots.push("<circle cx=\"{x}\" cy=\"{y}\" r=\"1.8\"/>")
      line.push("{x},{y}")
    }

    color = layout.color(plan.crew, trial.candidate.lineup[giver])
    pairs.push("""
      <g stroke="{color}" stroke-width="2.5" stroke-opacity="0.35">{on_route}</g>
      <g transform="translate(0 {chart_top})" fill="{color}">
        <polyline points="{line.join(" ")}" fill="none" stroke="{color}" stroke-opacity="0.45"/>{dots}
      </g>
      """)
  }

  pairs
}
