// Turns tracks into SVG's own animation elements, which play without a script. Each animates the
// element that it's put in, and they all loop together.
import markup
import ./layout { pixels }
import ./plan { Time }
import ./track { Glide, Steps }

// The end stays on screen for this many milliseconds before the picture starts again.
const final_pause = 5000

// Plays the first `shown` of a run, `speed` times faster than life.
pub data Playback { shown: Time, speed: Int } where shown > 0, speed > 0

// The length of a loop, in the run's own milliseconds.
fn Playback.period(self) -> Int { @shown + final_pause * @speed }

table Target | opening: Str {
  opacity    | `animate attributeName="opacity"`
  height     | `animate attributeName="height"`
  slide      | `animateTransform attributeName="transform" type="translate"`
  scale      | `animateTransform attributeName="transform" type="scale"`
}

type Mode = linear | discrete

// An Html literal takes no data in `values`, since some attributes hold links. That's safe here, as
// every attribute comes from Target and every value is a number.
fn Playback.element(self, target: Target, mode: Mode, keys: [(Time, List<F64>)]) -> Html {
  // Times are kept to a tenth of a millisecond, or fast figures would drift into each other.
  decimals = max(7, "{@period() * 10}".size)
  var values = keys.map(key => key.1.map(number => pixels(number)).join(" "))
  var times =
    keys.map(key => (F64(key.0) / F64(@period())).to_fixed(decimals).without_trailing_zeros())

  // The last value holds through the pause.
  values.push(values[values.size - 1])
  times.push("1")
  seconds = (F64(@period()) / F64(@speed) / 1000.0).to_fixed(3)
  timing = "calcMode=\"{mode}\" dur=\"{seconds}s\" repeatCount=\"indefinite\""
  markup.any_html(
    "<{target.opening} {timing} keyTimes=\"{times.join(";")}\" values=\"{values.join(";")}\"/>"
  )
}

pub fn Playback.glide_across(self, x: Glide) -> Html {
  @element(:slide, :linear, x.keys.map(((time, value)) => (time, [value, 0.0])))
}

// Moves down by `distance`, at a steady rate, over the whole run.
pub fn Playback.sink(self, distance: F64) -> Html {
  @element(:slide, :linear, [(0, [0.0, 0.0]), (@shown, [0.0, distance])])
}

// Grows from one height to another, at a steady rate, over the whole run.
pub fn Playback.grow(self, from: F64, to: F64) -> Html {
  @element(:height, :linear, [(0, [from]), (@shown, [to])])
}

// Moves up by `distance` for each that's counted.
pub fn Playback.rise(self, count: Steps, distance: F64) -> Html {
  @element(
    :slide,
    :discrete,
    count.keys.map(((time, value)) => (time, [0.0, -F64(value) * distance])),
  )
}

pub fn Playback.appear_at(self, time: Time) -> Html {
  @element(:opacity, :discrete, [(0, [0.0]), (time, [1.0])])
}

pub fn Playback.show_while(self, steps: Steps, wanted: Int) -> Html {
  keys: List<(Time, List<F64>)> =
    steps.keys.map(((time, value)) => (time, [if value == wanted { 1.0 } else { 0.0 }]))
  @element(:opacity, :discrete, keys)
}

pub fn Playback.mirror_while(self, steps: Steps, wanted: Int) -> Html {
  keys: List<(Time, List<F64>)> =
    steps.keys.map(((time, value)) => (time, [if value == wanted { -1.0 } else { 1.0 }, 1.0]))
  @element(:scale, :discrete, keys)
}

test "a loop is the run at its speed, and then a pause" {
  element = Playback { shown: 30_000, speed: 2 }.appear_at(10_000)
  expect element.text().contains(`dur="20.000s"`)
  expect element.text().contains(`keyTimes="0;0.25;1" values="0;1;1"`)
}

type Factor = Int where 1 <= it <= 10_000

// The fastest figure on the shortest route moves less than half a pixel in that time.
test "every key is within a twentieth of a millisecond of its time" (
  a: Time,
  b: Time,
  speed: Factor,
) {
  (time, shown) = (min(a, b), max(max(a, b), 1))
  element = Playback { shown, speed }.appear_at(time).text()
  share = element.split(';').get(1)?.to_float() else panic("that's the second of its keyTimes")
  expect (share * F64(shown + 5000 * speed) - F64(time)).abs() <= 0.05
}
