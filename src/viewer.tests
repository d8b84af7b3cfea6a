// Reads an SVG back as a viewer sees it: what it says and shows, and where that is as it plays.
// It shares no code with the drawing, and assumes that figures are at their full size.
import unicode

// Where the tests expect the route, and how tall they expect a chart to be, in pixels.
pub const route_left = 120.0
pub const route_pixels = 760
pub const route_width = F64(route_pixels)
pub const route_right = route_left + route_width
pub const chart_height = 130.0

// Where a place should be drawn, on a route of this length.
pub fn x_of(at: Int, route_length: Int) -> F64 {
  route_left + route_width * F64(at) / F64(route_length)
}

pub data Area { left: F64, right: F64, top: F64, bottom: F64 }

// How far something has moved to the right, at each of some shares of the loop.
pub type Moves = List<(F64, F64)>

pub data Label {
  text: Text,
  lead: Text?,  // the start of its text, if that has a style of its own
  size: F64,
  color: Text,
  area: Area,
  moves: Moves,
  figure: Text?,  // the name of the person whom it moves with
}

// A handover's mark on the route, which appears this many seconds into the loop.
pub data Mark { color: Text, x: F64, seconds: F64 }

// A handover's dot in a chart.
pub data Dot { color: Text, x: F64, y: F64 }

pub type Shape = chart | bracket | seam | post | pole | change

// A lane, or what's above the lanes.
pub data Panel {
  frame: Area,
  labels: List<Label> = [],
  shapes: List<(Shape, Area)> = [],
  marks: List<Mark> = [],
  dots: List<Dot> = [],
  counts: List<Int> = [],  // what each counter ends at
}

// `loops` has the seconds that each animation of the run takes.
pub data View { header: Panel, lanes: List<Panel>, height: F64, loops: List<F64> }

pub fn Panel.texts(self) -> List<Text> { @labels.map(label => label.text) }

pub fn is_on_figure(label: Label) -> Bool { label.figure is not none }

// Each figure's label, from the source.
pub fn Panel.figures(self) -> List<Label> { @labels.filter(is_on_figure) }

// Where each figure is as the loop begins.
pub fn Panel.first_places(self) -> List<F64> { @figures().map(label => label.moves[0].1) }

pub fn Panel.areas(self, shape: Shape) -> List<Area> {
  @shapes.filter(each => each.0 == shape).map(each => each.1)
}

// What's between a < and its >, and the text that follows.
data Tag { markup: Str, text: Str }

// What an element passes on to those inside it.
data Context {
  x: F64 = 0.0,
  y: F64 = 0.0,
  size: F64 = 16.0,
  color: Str = "",
  stroke: Str = "",
  anchor: Str = "start",
  figure: Str? = none,
  counter_row: F64? = none,  // in a counter, the y of the row that it ends at
}

fn attribute(tag: Str, name: Str) -> Str? { (try tag.cut_text(" {name}=\"").1).cut('"').0 }

fn number(text: Str) -> F64 { text.to_float() else panic("{text} isn't a number") }

fn length(tag: Str, name: Str) -> F64 { number(attribute(tag, name) else "0") }

// Leaves out the marks that isolate a name. test/reading_order.py checks what they do.
fn visible(text: Str) -> Text { text.replace("\u{2068}", "").replace("\u{2069}", "") }

// README.md's rule for the room that text takes.
fn text_area(text: Str, x: F64, baseline: F64, size: F64, anchor: Str) -> Area {
  var width = 0.0
  for letter in unicode.graphemes(text) {
    is_narrow = "abcdefghijklnopqrstuvxyz0123456789 .,:'-/()".contains(letter)
    width += size * if is_narrow { 0.75 } else { 1.1 * F64(unicode.display_width(letter)) }
  }

  left = match anchor {
    "middle" => x - width / 2.0
    "end" => x - width
    else => x
  }

  Area { left, right: left + width, top: baseline - size, bottom: baseline + size / 4.0 }
}

// Reads a path such as "M1 2V3H4".
fn path_area(path: Str, x: F64, y: F64) -> Area {
  steps = path[1..].replace(" ", " V").replace("H", " H").replace("V", " V")
  var xs = List<F64>(), ys = List<F64>()
  for step in steps.words() {
    if step.strip_prefix("V") is some(down) {
      ys.push(y + number(down))
    } else {
      xs.push(x + number(step.trim_prefix("H")))
    }
  }

  xs.sort_by(each => each)
  ys.sort_by(each => each)
  Area { left: xs[0], right: xs[xs.size - 1], top: ys[0], bottom: ys[ys.size - 1] }
}

fn read_moves(tag: Str) -> Moves {
  (some(times), some(values)) = (attribute(tag, "keyTimes"), attribute(tag, "values"))
    else panic("a figure begins with its animation")
  places = values.split(';').map(value => number(value.cut(' ').0))
  shares = times.split(';').map(time => number(time))
  List.filled_by(shares.size, i => (shares[i], places[i]))
}

fn Context.inside(self, tag: Str) -> Context {
  var inner = Context {
    ..self,
    size: attribute(tag, "font-size").map(size => number(size)) else @size,
    color: attribute(tag, "fill") else @color,
    stroke: attribute(tag, "stroke") else @stroke,
    anchor: attribute(tag, "text-anchor") else @anchor,
  }

  // An animation replaces the transform of a worker or a counter.
  class = attribute(tag, "class")
  if attribute(tag, "transform")?.strip_prefix("translate(") is some(rest) and class != "worker" {
    shift = rest.cut(')').0.words().map(word => number(word))
    if class == "counter" { return Context { ..inner, counter_row: -shift[1] } }
    inner.x += shift[0]
    inner.y += shift[1]
  }

  inner
}

fn Context.rectangle(self, tag: Str) -> Area {
  (left, top) = (@x + length(tag, "x"), @y + length(tag, "y"))
  Area { left, right: left + length(tag, "width"), top, bottom: top + length(tag, "height") }
}

fn loop_seconds(animation: Str) -> F64 {
  number(attribute(animation, "dur")?.strip_suffix("s") else panic("an animation has a length"))
}

// `tags` begins with the text's own, and runs to the end of the picture.
fn Panel.read_text(edit self, tags: [Tag], here: Context, moves: Moves) {
  tag = tags[0].markup
  end = tags.find_where(each => each.markup == "/text") else panic("a text is closed")
  text = visible(tags[..end].map(each => each.text).join("").trim())
  if here.counter_row == length(tag, "y") {
    @counts.push(text.to_int() else panic("a counter shows a number"))
  }

  // A counter shows one row at a time, in the first one's place. Its last is the widest.
  is_counter = here.counter_row is not none
  if is_counter and tags[end + 1].markup != "/g" { return }
  baseline = here.y + if is_counter { 0.0 } else { length(tag, "y") }
  @labels.push(Label {
    text,
    lead: if tags[1].markup.starts_with("tspan") { visible(tags[1].text) } else { none },
    size: here.size,
    color: here.color,
    area: text_area(text, here.x + length(tag, "x"), baseline, here.size, here.anchor),
    moves: if here.figure is none { [(0.0, 0.0), (1.0, 0.0)] } else { moves },
    figure: here.figure,
  })
}

// `tags` begins with the path's own. A seam is the only white one.
fn Panel.read_path(edit self, tags: [Tag], here: Context) {
  path = attribute(tags[0].markup, "d") else panic("a path goes somewhere")
  class = attribute(tags[0].markup, "class")
  if class == "mark" {
    animation = tags[1].markup
    share = attribute(animation, "keyTimes")?.split(';').get(1) else panic("a mark appears later")
    x = here.x + number(path[1..].cut(' ').0)
    @marks.push(Mark { color: here.stroke, x, seconds: number(share) * loop_seconds(animation) })
  } else if class is some(name) {
    shape = Shape.from_name(name) else panic("{name} is a new kind of path")
    @shapes.push((shape, path_area(path, here.x, here.y)))
  } else if here.stroke == "#fff" {
    @shapes.push((:seam, path_area(path, here.x, here.y)))
  }
}

// A dot is the only circle that takes its color from its group.
fn Panel.read(edit self, tags: [Tag], here: Context, moves: Moves) {
  tag = tags[0].markup
  match tag.cut(' ').0 {
    "text" => @read_text(tags, here, moves)
    "path" => @read_path(tags, here)
    "rect" if here.color == "#f8fafc" => @shapes.push((:chart, here.rectangle(tag)))
    "circle" if attribute(tag, "fill") is none => @dots.push(Dot {
      color: here.color,
      x: here.x + length(tag, "cx"),
      y: here.y + length(tag, "cy"),
    })
    else => {}
  }
}

pub fn view(svg: Str) -> View {
  tags = svg.split('<').list()[1..].map(piece => {
    Tag { markup: piece.cut('>').0, text: piece.cut('>').1 else "" }
  })

  whole = Context {}.rectangle(tags[0].markup)
  var panels: List<Panel> = [Panel { frame: whole }], open: List<Context> = [Context {}]
  var moves: Moves = [], loops = List<F64>()
  for i in 0..tags.size {
    tag = tags[i].markup
    if tag.starts_with("/") {
      _ = open.pop()
      continue
    }

    var here = open[open.size - 1].inside(tag)
    if attribute(tag, "keyTimes") is not none { loops.push(loop_seconds(tag)) }
    match attribute(tag, "class") {
      some("lane") => {
        panels[0].frame.bottom = min(panels[0].frame.bottom, here.y)
        panels.push(Panel { frame: here.rectangle(tags[i + 1].markup) })
      }
      some("worker") => {
        moves = read_moves(tags[i + 1].markup)
        here.figure = tags[i + 2].text
      }
      else => panels[panels.size - 1].read(tags[i..], here, moves)
    }

    if not tag.ends_with("/") { open.push(here) }
  }

  lanes = panels.split_off(1)
  View { header: panels[0], lanes, height: whole.bottom, loops }
}

fn shift_at(moves: Moves, share: F64) -> F64 {
  next = moves.partition_point(key => key.0 < share)
  if next == 0 { return moves[0].1 }
  (from, to) = (moves[next - 1], moves[next])
  from.1 + (to.1 - from.1) * (share - from.0) / (to.0 - from.0)
}

pub fn Area.touches(self, other: Area) -> Bool {
  @left < other.right and other.left < @right and @top < other.bottom and other.top < @bottom
}

// All that an area covers as it moves through these shifts.
fn Area.swept(self, shifts: [F64]) -> Area {
  sorted = shifts.sorted_by(shift => shift)
  Area { ..self, left: @left + sorted[0], right: @right + sorted[sorted.size - 1] }
}

// Whether they touch at any moment. Both move in straight lines, so they're closest at some key.
pub fn Label.ever_touches(self, other: Label) -> Bool {
  if @area.bottom <= other.area.top or other.area.bottom <= @area.top { return false }
  shifts = (@moves + other.moves).map(key => shift_at(@moves, key.0) - shift_at(other.moves, key.0))
  @area.swept(shifts).touches(other.area)
}

// Says which of the chosen labels ever leave the panel, or print over any other.
pub fn Panel.faults(self, is_chosen: fn(Label) -> Bool) -> List<Text> {
  var faults = List<Text>()
  for i, label in @labels {
    if not is_chosen(label) { continue }
    Area { left, right, top, bottom } = label.area.swept(label.moves.map(key => key.1))
    if left < @frame.left or right > @frame.right or top < @frame.top or bottom > @frame.bottom {
      faults.push("'{label.text}' runs out")
    }

    for j, other in @labels {
      if i != j and label.ever_touches(other) { faults.push("'{label.text}' is on '{other.text}'") }
    }
  }

  faults
}

test "a label is caught as it passes another between two keys, or walks out of its lane" {
  (end, expected): (Int, List<Text>) =
    each((40, []), (180, ["'Ana' is on 'post'"]), (195, ["'Ana' runs out", "'Ana' is on 'post'"]))
  svg = """
    <svg width="300" height="90" font-size="10">
    <g class="lane" transform="translate(0 40)"><rect width="200" height="50"/>
    <g transform="translate(90 5)"><text y="20"><tspan>po</tspan>st</text></g>
    <g class="worker"><animateTransform dur="9s" keyTimes="0;1" values="20 0;{end} 0"/><title>Ana</title>
    <text y="20" text-anchor="middle">Ana</text></g></g></svg>
    """
  expect view(svg).lanes[0].faults(label => label.figure == "Ana") == expected
}
