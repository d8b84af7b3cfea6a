// Draws a worker. Here and elsewhere, an attribute's own value is the one that it ends with, so
// that a viewer that can't animate shows the end of the run.
import markup
import ./animation { Playback }
import ./film { Actor }
import ./labels { Flag }
import ./layout { pixels }
import ./lettering { isolated }

const head_top = -46
const row_height = 15

fn baseline(flag: Flag) -> Int { head_top - 4 - flag.row * row_height }

// How far a lane's figures and their labels reach above the ground.
pub fn headroom(flags: [Flag]) -> Int {
  highest = flags.map(baseline).min() else panic("a lineup has someone in it")
  layout.whole(F64(row_height - highest) * layout.figure_scale(flags.size))
}

pub fn draw(actor: Actor, flag: Flag, scale: F64, color: Str, playback: Playback) -> Html {
  facing = if actor.buckets.last() == 1 { 1 } else { -1 }
  """
    <g class="worker" transform="translate({pixels(actor.x.last())} 0)">{playback.glide_across(actor.x)}
      <title>{actor.person.name}</title>
      <g transform="scale({scale.to_fixed(3)})" stroke="{color}" stroke-width="3" stroke-linecap="round" fill="none">
        {label(flag, color)}
        {legs(actor, playback)}
        <g transform="scale({facing} 1)">{playback.mirror_while(actor.buckets, 0)}
          <circle cx="1" cy="-40" r="5.5" fill="{color}" stroke="none"/>
          <path d="M0 -31V-17" stroke-width="6"/>
          <path d="M0 -31L6 -26L12 -26"/>
          {bucket(actor, playback)}
        </g>
      </g>
    </g>
    """
}

// A viewer's font may be narrower than the room that was left, so a label that isn't centered is
// anchored at the end that's near its pole.
fn label(flag: Flag, color: Str) -> Html {
  (x, anchor) = if flag.is_centered() { (0, "middle") } else { (flag.left, "start") }
  pole: Html = if flag.row == 0 {
    ""
  } else {
    "<path class=\"pole\" d=\"M0 {head_top}V{baseline(flag) + 4}\" stroke-width=\"1\"/>"
  }

  """
    {pole}<text x="{x}" y="{baseline(flag)}" text-anchor="{anchor}" font-size="{labels.font_size}" font-weight="700" fill="{color}" stroke="none">{isolated(flag.text)}</text>
    """
}

const swing: Html = """
  <animate attributeName="d" values="M-8 -1L0 -17L8 -1;M8 -1L0 -17L-8 -1;M-8 -1L0 -17L8 -1" dur="0.7s" repeatCount="indefinite"/>
  """

fn legs(actor: Actor, playback: Playback) -> Html {
  """
    <path d="M-3 -1L0 -17L3 -1">{playback.show_while(actor.is_walking, 0)}</path>
    <path d="M-8 -1L0 -17L8 -1" opacity="0">{playback.show_while(actor.is_walking, 1)}{swing}</path>
    """
}

// It's held half a figure's width ahead, which at a handover is right above the mark.
fn bucket(actor: Actor, playback: Playback) -> Html {
  """
    <g class="bucket" opacity="{actor.buckets.last()}" stroke="#075985" stroke-width="1.2">{playback.show_while(actor.buckets, 1)}
      <path d="M7 -20Q13 -32 19 -20"/>
      <path d="M7 -20H19L17.5 -8H8.5Z" fill="#38bdf8"/>
    </g>
    """
}
