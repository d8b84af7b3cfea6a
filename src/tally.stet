// Draws the running count of buckets, and the tank that they fill.
import markup
import ./animation { Playback }
import ./film { Film }
import ./layout { pixels, route_left, route_width, text_left }
import ./lettering { text_width }
import ./track { Steps }

const font_size = 12
const word_gap = 7
const row_height = 20
const tank_width = 48
const tank_height = 46

// What `counts` and `tank` are seen through. The picture needs these once.
pub fn windows() -> Html {
  """
    <clipPath id="counter"><rect x="-80" y="-14" width="80" height="18"/></clipPath>
    <clipPath id="tank"><rect y="{-tank_height}" width="{tank_width}" height="{tank_height}"/></clipPath>
    """
}

// Reads as "12 filled = 9 emptied + 3 carried".
pub fn counts(run: Film, baseline: Int, playback: Playback) -> List<Html> {
  var parts = List<Html>(), x = text_left
  for (count, label) in [
    (run.filled, "filled ="),
    (run.emptied, "emptied +"),
    (run.carried, "carried"),
  ] {
    most = count.keys.map(key => key.1).max() else panic("a track has a first key")
    x += text_width("{most}", font_size)
    parts.push("""
      <g transform="translate({x} {baseline})" font-family="monospace" font-size="{font_size}">{counter(count, most, playback)}<text x="{word_gap}" fill="#64748b">{label}</text></g>
      """)
    x += word_gap + text_width(label, font_size)
  }

  parts
}

// SVG can't animate a text's content, so this slides a column of numbers behind a window.
fn counter(count: Steps, most: Int, playback: Playback) -> Html {
  var numbers = List<Html>()
  for number in 0..=most {
    numbers.push("<text y=\"{number * row_height}\">{number}</text>")
  }

  """
    <g clip-path="url(#counter)" text-anchor="end" font-weight="700" fill="#0369a1">
      <g class="counter" transform="translate(0 {-count.last() * row_height})">{playback.rise(count, F64(row_height))}{numbers}</g>
    </g>
    """
}

// Every lane's tank holds `capacity` buckets, so that their levels can be compared.
pub fn tank(run: Film, capacity: Int, playback: Playback) -> Html {
  require capacity > 0

  per_bucket = F64(tank_height - 4) / F64(capacity)
  level = per_bucket * F64(run.emptied.last())
  """
    <g transform="translate({route_left + route_width + 24.0} 0)">
      <g clip-path="url(#tank)">
        <rect width="{tank_width}" height="{tank_height}" fill="#7dd3fc" transform="translate(0 {pixels(-level)})">{playback.rise(run.emptied, per_bucket)}</rect>
      </g>
      <path d="M0 {-tank_height}V0H{tank_width}V{-tank_height}" fill="none" stroke="#64748b" stroke-width="3" stroke-linejoin="round"/>
    </g>
    """
}
