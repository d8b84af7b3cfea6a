// Reads an SVG's text back as a viewer sees it: what it says, and where it is as the picture plays.
// It shares no code with the drawing, and assumes that figures are at their full size.
import unicode

pub data Area { left: F64, right: F64, top: F64, bottom: F64 }

// How far something has moved to the right, at each of some shares of the loop.
pub type Moves = List<(F64, F64)>

pub data Label {
  text: Text,
  size: F64,
  color: Text,
  area: Area,
  moves: Moves,
  figure: Text?,  // the name of the person whom it moves with
}

// A lane, or what's above the lanes. `shapes` has each straight path that has a class.
pub data Panel { frame: Area, labels: List<Label> = [], shapes: List<(Text, Area)> = [] }

pub data View { header: Panel, lanes: List<Panel>, height: F64 }

// What an element passes on to those inside it.
data Context {
  x: F64 = 0.0,
  y: F64 = 0.0,
  size: F64 = 16.0,
  color: Str = "",
  anchor: Str = "start",
  figure: Str? = none,
  is_counter: Bool = false,
}

fn attribute(tag: Str, name: Str) -> Str? { (try tag.cut_text(" {name}=\"").1).cut('"').0 }

fn number(text: Str) -> F64 { text.to_float() else panic("{text} isn't a number") }

fn length(tag: Str, name: Str) -> F64 { number(attribute(tag, name) else "0") }

// Leaves out the marks that isolate a name. test/reading_order.py checks what they do.
fn visible(text: Str) -> Text { text.replace("\u{2068}", "").replace("\u{2069}", "") }

// README.md's rule for the room that text takes.
fn text_area(text: Str, x: F64, baseline: F64, size: F64, anchor: Str) -> Area {
  var width = 0.0
  for letter in unicode.graphemes(text) {
    is_narrow = "abcdefghijklnopqrstuvxyz0123456789 .,:'-/()".contains(letter)
    width += size * if is_narrow { 0.75 } else { 1.1 * F64(unicode.display_width(letter)) }
  }

  left = match anchor {
    "middle" => x - width / 2.0
    "end" => x - width
    else => x
  }

  Area { left, right: left + width, top: baseline - size, bottom: baseline + size / 4.0 }
}

// Reads a path such as "M1 2V3H4".
fn path_area(path: Str, x: F64, y: F64) -> Area {
  steps = path[1..].replace(" ", " V").replace("H", " H").replace("V", " V")
  var xs = List<F64>(), ys = List<F64>()
  for step in steps.words() {
    if step.strip_prefix("V") is some(down) {
      ys.push(y + number(down))
    } else {
      xs.push(x + number(step.trim_prefix("H")))
    }
  }

  xs.sort_by(each => each)
  ys.sort_by(each => each)
  Area { left: xs[0], right: xs[xs.size - 1], top: ys[0], bottom: ys[ys.size - 1] }
}

fn read_moves(tag: Str) -> Moves {
  (some(times), some(values)) = (attribute(tag, "keyTimes"), attribute(tag, "values"))
    else panic("a figure begins with its animation")
  places = values.split(';').map(value => number(value.cut(' ').0))
  shares = times.split(';').map(time => number(time))
  List.filled_by(shares.size, i => (shares[i], places[i]))
}

fn Context.inside(self, tag: Str) -> Context {
  var inner = Context {
    ..self,
    size: attribute(tag, "font-size").map(size => number(size)) else @size,
    color: attribute(tag, "fill") else @color,
    anchor: attribute(tag, "text-anchor") else @anchor,
    is_counter: @is_counter or attribute(tag, "class") == "counter",
  }

  // An animation replaces the transform of these two.
  if attribute(tag, "class") is some("worker" | "counter") { return inner }
  if attribute(tag, "transform")?.strip_prefix("translate(") is some(rest) {
    shift = rest.cut(')').0.words().map(word => number(word))
    inner.x += shift[0]
    inner.y += shift[1]
  }

  inner
}

pub fn view(svg: Str) -> View {
  // Each tag, with the text that follows it.
  tags = svg.split('<').list()[1..].map(piece => (piece.cut('>').0, piece.cut('>').1 else ""))
  height = length(tags[0].0, "height")
  whole = Area { left: 0.0, right: length(tags[0].0, "width"), top: 0.0, bottom: height }
  var panels: List<Panel> = [Panel { frame: whole }], open: List<Context> = [Context {}]
  var moves: Moves = []
  for i, (tag, _) in tags {
    if tag.starts_with("/") {
      _ = open.pop()
      continue
    }

    var here = open[open.size - 1].inside(tag)
    class = attribute(tag, "class")
    if class == "lane" {
      card = tags[i + 1].0
      left = length(card, "x")
      (right, bottom) = (left + length(card, "width"), here.y + length(card, "height"))
      panels[0].frame.bottom = min(panels[0].frame.bottom, here.y)
      panels.push(Panel { frame: Area { left, right, top: here.y, bottom } })
    } else if class == "worker" {
      moves = read_moves(tags[i + 1].0)
      here.figure = tags[i + 2].1
    } else if class is some(kind) and kind != "mark" and attribute(tag, "d") is some(path) {
      panels[panels.size - 1].shapes.push((kind, path_area(path, here.x, here.y)))
    } else if tag.starts_with("text ") {
      count = tags[i..].find_where(each => each.0 == "/text") else panic("a text is closed")
      text = visible(tags[i..i + count].map(each => each.1).join("").trim())

      // A counter shows one row at a time, in the first one's place. Its last is the widest.
      if not here.is_counter or tags[i + count + 1].0 == "/g" {
        baseline = here.y + if here.is_counter { 0.0 } else { length(tag, "y") }
        panels[panels.size - 1].labels.push(Label {
          text,
          size: here.size,
          color: here.color,
          area: text_area(text, here.x + length(tag, "x"), baseline, here.size, here.anchor),
          moves: if here.figure is none { [(0.0, 0.0), (1.0, 0.0)] } else { moves },
          figure: here.figure,
        })
      }
    }

    if not tag.ends_with("/") { open.push(here) }
  }

  lanes = panels.split_off(1)
  View { header: panels[0], lanes, height }
}

fn shift_at(moves: Moves, share: F64) -> F64 {
  next = moves.partition_point(key => key.0 < share)
  if next == 0 { return moves[0].1 }
  (from, to) = (moves[next - 1], moves[next])
  from.1 + (to.1 - from.1) * (share - from.0) / (to.0 - from.0)
}

pub fn Area.touches(self, other: Area) -> Bool {
  @left < other.right and other.left < @right and @top < other.bottom and other.top < @bottom
}

// All that an area covers as it moves through these shifts.
fn Area.swept(self, shifts: [F64]) -> Area {
  sorted = shifts.sorted_by(shift => shift)
  Area { ..self, left: @left + sorted[0], right: @right + sorted[sorted.size - 1] }
}

// Whether they touch at any moment. Both move in straight lines, so they're closest at some key.
pub fn Label.ever_touches(self, other: Label) -> Bool {
  if @area.bottom <= other.area.top or other.area.bottom <= @area.top { return false }
  shifts = (@moves + other.moves).map(key => shift_at(@moves, key.0) - shift_at(other.moves, key.0))
  @area.swept(shifts).touches(other.area)
}

// Says which of the chosen labels ever leave the panel, or print over any other.
pub fn Panel.faults(self, is_chosen: fn(Label) -> Bool) -> List<Text> {
  var faults = List<Text>()
  for i, label in @labels {
    if not is_chosen(label) { continue }
    Area { left, right, top, bottom } = label.area.swept(label.moves.map(key => key.1))
    if left < @frame.left or right > @frame.right or top < @frame.top or bottom > @frame.bottom {
      faults.push("'{label.text}' runs out")
    }

    for j, other in @labels {
      if i != j and label.ever_touches(other) { faults.push("'{label.text}' is on '{other.text}'") }
    }
  }

  faults
}

test "a label is caught as it passes another between two keys, or walks out of its lane" {
  (end, expected): (Int, List<Text>) =
    each((40, []), (180, ["'Ana' is on 'post'"]), (195, ["'Ana' runs out", "'Ana' is on 'post'"]))
  svg = """
    <svg width="300" height="90" font-size="10">
    <g class="lane" transform="translate(0 40)"><rect width="200" height="50"/>
    <g transform="translate(90 5)"><text y="20"><tspan>po</tspan>st</text></g>
    <g class="worker"><animateTransform keyTimes="0;1" values="20 0;{end} 0"/><title>Ana</title>
    <text y="20" text-anchor="middle">Ana</text></g></g></svg>
    """
  expect view(svg).lanes[0].faults(label => label.figure == "Ana") == expected
}
