// Draws a contest as an SVG, with a lane for the recommended lineup, for each one with a name
// and for each set of stations.
import markup
import ./animation { Playback }
import ./card { Card }
import ./chain { Handover }
import ./change_lines
import ./contest { Contest }
import ./figure
import ./film { Film }
import ./header
import ./labels { Flag }
import ./layout { chart_height, chart_top, pixels, width, x_of }
import ./lineups
import ./plan { Course, Lineup, Plan }
import ./scenery
import ./stretch_signs
import ./tally

const lane_gap = 14

data Lane { course: Course, lineup: Lineup, card: Card }

fn choose_lanes(contest: Contest) -> List<Lane> {
  var lanes = List<Lane>()
  for i, trial in contest.highlights() {
    card = Card(trial, is_recommended: i == 0)
    lanes.push(Lane { course: contest.plan.course, lineup: trial.candidate.lineup, card })
  }

  for stationed in contest.stationed {
    card = Card.with_stations(stationed, lineups.tries_every_order(contest.plan))
    lanes.push(Lane { course: stationed.course, lineup: stationed.trial.candidate.lineup, card })
  }

  lanes
}

pub fn svg(contest: Contest, playback: Playback) -> Text {
  require playback.shown <= contest.plan.time

  plan = contest.plan
  chosen = choose_lanes(contest)
  runs = chosen.map(lane => film.record(lane.course, lane.lineup, playback.shown))
  most_emptied = runs.map(run => run.emptied.last()).max() else panic("one lineup is recommended")
  signs = stretch_signs.signs(plan.course)
  names = labels.choose(plan.crew)
  (head, head_height) = header.draw(contest, names, playback)
  changes = change_lines.draw(plan, playback.shown)

  var top = head_height
  var lanes = List<Html>()
  for i, run in runs {
    flags = labels.flags(run.actors.map(actor => names[actor.person]))
    headroom = max(figure.headroom(flags), scenery.tap_height)
    Lane { course, card, .. } = chosen[i]
    tally_baseline = card.last_baseline() + 18
    ground = tally_baseline + 8 + stretch_signs.height(signs) + headroom
    height = ground + layout.lane_bottom
    lanes.push("""
      <g class="lane" transform="translate(0 {top})">
      {card.draw(height)}
      {tally.counts(run, tally_baseline, playback)}
      <g transform="translate(0 {ground})">
      {tally.tank(run, max(most_emptied, 1), playback)}
      {scenery.draw(course, signs, headroom, playback.shown)}
      {scene(plan, run, flags, playback)}{changes}
      </g>
      </g>
      """)
    top += height + lane_gap
  }

  picture: Html = """
    <svg xmlns="http://www.w3.org/2000/svg" width="{width}" height="{top}" viewBox="0 0 {width} {top}" font-family="system-ui, sans-serif" font-size="{layout.font_size}" fill="#1e293b">
    <title>{header.title}</title>
    <rect width="{width}" height="{top}" fill="#eef2f6"/>
    {time_so_far(playback)}
    {tally.windows()}
    {head}
    {lanes}</svg>
    """
  picture.xml() + "\n"
}

fn scene(plan: Plan, run: Film, flags: [Flag], playback: Playback) -> Html {
  var marks = List<Html>(), lines = List<Html>(), figures = List<Html>()
  by_giver = run.handovers.group_by(handover => handover.giver)
  scale = layout.figure_scale(run.actors.size)
  for i, actor in run.actors {
    color = layout.color(plan.crew, actor.person)
    figures.push(figure.draw(actor, flags[i], scale, color, playback))
    if by_giver.get(i) is some(handovers) {
      marks.push(route_marks(plan, handovers, color, playback))
      lines.push(chart_line(plan, handovers, color, playback))
    }
  }

  "{marks}{chart(lines, playback)}{figures}"
}

// The marks are faint, so that they darken where they pile up.
fn route_marks(plan: Plan, handovers: [Handover], color: Str, playback: Playback) -> Html {
  var marks = List<Html>()
  for handover in handovers {
    x = pixels(x_of(plan.course, handover.at))
    marks.push("<path class=\"mark\" d=\"M{x} 2v14\">{playback.appear_at(handover.time)}</path>\n")
  }

  "<g stroke=\"{color}\" stroke-width=\"2.5\" stroke-opacity=\"0.35\">{marks}</g>"
}

fn chart_line(plan: Plan, handovers: [Handover], color: Str, playback: Playback) -> Html {
  var dots = List<Html>(), points = List<Text>()
  for handover in handovers {
    x = pixels(x_of(plan.course, handover.at))
    y = pixels(scenery.y_of(handover.time, playback.shown))
    dots.push("<circle cx=\"{x}\" cy=\"{y}\" r=\"1.8\"/>")
    points.push("{x},{y}")
  }

  """
    <polyline points="{points.join(" ")}" fill="none" stroke="{color}" stroke-opacity="0.45"/>
    <g fill="{color}">{dots}</g>
    """
}

// Every lane's chart is clipped by this, which uncovers its lines as time passes. It overlaps the
// chart by a dot's radius.
fn time_so_far(playback: Playback) -> Html {
  height = F64(chart_height + 4)
  """
    <clipPath id="so-far"><rect y="-2" width="{width}" height="{height}">{playback.grow(4.0, height)}</rect></clipPath>
    """
}

fn chart(lines: [Html], playback: Playback) -> Html {
  """
    <g transform="translate(0 {chart_top})" clip-path="url(#so-far)">{lines}</g>
    <g transform="translate(0 {chart_height})">{playback.sink(F64(chart_height))}
      <path d="M{layout.route_left} {chart_top}h{layout.route_width}" stroke="#64748b" stroke-dasharray="2 3"/>
    </g>
    """
}
