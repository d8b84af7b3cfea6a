// Lays out one lineup's lane. From the top, it has the card's text, the running counts, the
// stretches' signs, the figures on the ground and the chart.
import markup
import ./animation { Playback }
import ./card { Card }
import ./figure
import ./film { Film }
import ./labels
import ./layout
import ./marks
import ./plan { Course, Lineup, Person }
import ./scenery
import ./stretch_signs { Sign }
import ./tally

// How far the counts' baseline is below the card's last one, and the room that's left below it.
const counts_drop = 18
const counts_clearance = 8

// The room below the ground, for the chart and its axis.
const below_ground = 182

pub data Lane { course: Course, card: Card, film: Film }

// What every lane of a picture has in common.
pub data Stage {
  crew: Lineup,
  names: Map<Person, Text>,  // each figure's label
  signs: List<Sign>,
  change_lines: List<Html>,
  tank_capacity: Int,
  playback: Playback,
}

// Returns the lane and its height.
pub fn Lane.draw(self, stage: Stage, top: Int) -> (Html, Int) {
  (actors, playback) = (@film.actors, stage.playback)
  flags = labels.flags(actors.map(actor => stage.names[actor.person]))
  headroom = max(figure.headroom(flags), scenery.tap_height)
  counts_baseline = @card.last_baseline() + counts_drop
  ground = counts_baseline + counts_clearance + stretch_signs.height(stage.signs) + headroom
  height = ground + below_ground

  colors: List<Text> = actors.map(actor => layout.color(stage.crew, actor.person))
  scale = layout.figure_scale(actors.size)
  figures =
    List.filled_by(actors.size, i => figure.draw(actors[i], flags[i], scale, colors[i], playback))
  lane: Html = """
    <g class="lane" transform="translate(0 {top})">
    {@card.draw(height)}
    {tally.counts(@film, counts_baseline, playback)}
    <g transform="translate(0 {ground})">
    {tally.tank(@film, stage.tank_capacity, playback)}
    {scenery.draw(@course, stage.signs, headroom, playback.shown)}
    {marks.draw(@course, @film.handovers, colors, playback)}{figures}{stage.change_lines}
    </g>
    </g>
    """
  (lane, height)
}
