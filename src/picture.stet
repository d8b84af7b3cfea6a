// Draws a contest as an SVG, with a lane for the recommended lineup, for each one with a name
// and for each set of stations.
import markup
import ./animation { Playback }
import ./card { Card }
import ./change_lines
import ./contest { Contest }
import ./film
import ./header
import ./labels
import ./lane { Lane, Stage }
import ./layout { width }
import ./lineups
import ./marks
import ./plan { Plan, Time }
import ./stretch_signs
import ./tally

const lane_gap = 14

pub fn svg(contest: Contest, playback: Playback) -> Text {
  require playback.shown <= contest.plan.time

  lanes = record_lanes(contest, playback.shown)
  stage = set_stage(contest.plan, lanes, playback)
  (head, head_height) = header.draw(contest, stage.names, playback)
  var body = List<Html>(), height = head_height
  for lane in lanes {
    (drawn, lane_height) = lane.draw(stage, top: height)
    body.push(drawn)
    height += lane_height + lane_gap
  }

  picture: Html = """
    <svg xmlns="http://www.w3.org/2000/svg" width="{width}" height="{height}" viewBox="0 0 {width} {height}" font-family="system-ui, sans-serif" font-size="{layout.font_size}" fill="#1e293b">
    <title>{header.title}</title>
    <rect width="{width}" height="{height}" fill="#eef2f6"/>
    {marks.window(playback)}
    {tally.windows()}
    {head}
    {body}</svg>
    """
  picture.xml() + "\n"
}

fn record_lanes(contest: Contest, shown: Time) -> List<Lane> {
  var lanes = List<Lane>()
  for i, trial in contest.highlights() {
    (course, card) = (contest.plan.course, Card(trial, is_recommended: i == 0))
    lanes.push(Lane { course, card, film: film.record(course, trial.candidate.lineup, shown) })
  }

  for stationed in contest.stationed {
    (course, trial) = (stationed.course, stationed.trial)
    card = Card.with_stations(stationed, lineups.tries_every_order(contest.plan))
    lanes.push(Lane { course, card, film: film.record(course, trial.candidate.lineup, shown) })
  }

  lanes
}

fn set_stage(plan: Plan, lanes: [Lane], playback: Playback) -> Stage {
  most_emptied =
    lanes.map(lane => lane.film.emptied.last()).max() else panic("one lineup is recommended")
  Stage {
    crew: plan.crew,
    names: labels.choose(plan.crew),
    signs: stretch_signs.signs(plan.course),
    change_lines: change_lines.draw(plan, playback.shown),
    tank_capacity: max(most_emptied, 1),
    playback,
  }
}
