// The parts of a lane that are the same for every lineup.
import markup
import ./layout { chart_height, chart_top, pixels, route_left, route_width, x_of }
import ./plan { Course, Time, nanometers_per_meter }
import ./quantity { clock_text }
import ./stretch_signs { Sign }

// A large crew's figures are drawn lower than this.
pub const tap_height = 56

const meter_steps: List<Int> = [1, 2, 5, 10, 20, 50, 100, 200, 500, 1000]
const second_steps: List<Int> = [1, 5, 15, 30, 60, 120, 300, 600, 900, 1800, 3600, 7200, 21_600]

// The route with its tap, slow stretches and stations, and below it an empty chart that covers
// `shown`.
pub fn draw(course: Course, signs: [Sign], headroom: Int, shown: Time) -> Html {
  """
    <rect x="{route_left}" y="{chart_top}" width="{route_width}" height="{chart_height}" fill="#f8fafc"/>
    {stretch_signs.draw(course, signs, headroom)}
    {distance_axis(course)}
    {time_axis(shown)}
    <path d="M60 0H960" stroke="#94a3b8" stroke-width="2"/>{posts(course)}
    <g transform="translate({route_left} 0)">
      <path d="M-44 0V-38q0 -8 8 -8h10q7 0 7 7v5" fill="none" stroke="#64748b" stroke-width="6"/>
      <path d="M-32 -48v-6m-5 0h10" stroke="#64748b" stroke-width="3" stroke-linecap="round"/>
      <path d="M-19 -31V-2" stroke="#38bdf8" stroke-width="3" stroke-dasharray="5 3"/>
    </g>
    """
}

// They're lower than any figure's label.
fn posts(course: Course) -> List<Html> {
  course.stations.map(at => {
    x = pixels(x_of(course, at))
    post: Html = """
      <path class="post" d="M{x} 0V-40" stroke="#1d4ed8" stroke-width="3"/>
      <circle cx="{x}" cy="-41" r="3.5" fill="#1d4ed8"/>
      """
    post
  })
}

fn distance_axis(course: Course) -> List<Html> {
  var parts = List<Html>()
  for meters in ticks(course.length / nanometers_per_meter, meter_steps, 10) {
    x = pixels(x_of(course, meters * nanometers_per_meter))
    parts.push("""
      <path d="M{x} {chart_top}v{chart_height}" stroke="#e2e8f0"/>
      <text x="{x}" y="{chart_top + chart_height + 19}" text-anchor="middle" font-size="11" fill="#64748b">{meters} m</text>
      """)
  }

  parts
}

// Time runs down the chart.
pub fn y_of(time: Time, shown: Time) -> F64 { F64(chart_height) * F64(time) / F64(shown) }

fn time_axis(shown: Time) -> List<Html> {
  var parts = List<Html>()
  for seconds in ticks(shown / 1000, second_steps, 5) {
    y = F64(chart_top) + y_of(seconds * 1000, shown)
    parts.push("""
      <path d="M{route_left} {pixels(y)}h{route_width}" stroke="#e2e8f0"/>
      <text x="{route_left - 10.0}" y="{pixels(y + 4.0)}" text-anchor="end" font-size="11" fill="#64748b">{clock_text(seconds * 1000)}</text>
      """)
  }

  parts
}

// The multiples from 0 to `end` of the first step that needs no more than `most_gaps`.
fn ticks(end: Int, steps: [Int], most_gaps: Int) -> List<Int> {
  step =
    steps.first_where(each => each * most_gaps >= end) else panic("the last step is large enough")
  List.filled_by(end / step + 1, i => i * step)
}

expect ticks(30, [1, 2, 5, 10], 10) == [0, 5, 10, 15, 20, 25, 30]
expect ticks(7, [1, 2, 5, 10], 4) == [0, 2, 4, 6]
