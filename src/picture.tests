// Reads the marks and dots back out of the SVG, measures them against the chart's own frame, and
// compares them with the run that the report is made from.
import ./chain
import ./layout
import ./lineups
import ./plan { Course, Lineup, Person, Position, Stretch, Time }
import ./samples { Walk, change, meters, walker }

// A handover as a viewer reads it, in shares of the route and of the time that's shown.
data Spot { color: Text, across: F64, when: F64 }

// The text after each `opening`, up to the next one.
fn after_each(text: Str, opening: Str) -> List<Str> { copy text.split_text(opening).list()[1..] }

fn between(text: Str, opening: Str, closing: Str) -> Str {
  (_, some(rest)) = text.cut_text(opening) else panic("there's no {opening}")
  rest.cut_text(closing).0
}

fn number(text: Str) -> F64 { text.to_float() else panic("{text} isn't a number") }

fn attribute(tag: Str, name: Str) -> F64 { number(between(tag, " {name}=\"", "\"")) }

data Frame { left: F64, width: F64, height: F64 }

fn chart_frame(lane: Str) -> Frame {
  tag = lane.lines().first_where(line => line.contains(`fill="#f8fafc"`)) else panic("it has one")
  Frame {
    left: attribute(tag, "x"),
    width: attribute(tag, "width"),
    height: attribute(tag, "height"),
  }
}

fn marks(lane: Str, playback: Playback) -> List<Spot> {
  frame = chart_frame(lane)
  var spots = List<Spot>()
  for group in after_each(lane, `<g stroke="`) {
    for mark in after_each(group, `<path class="mark"`) {
      seconds = number(between(mark, `keyTimes="0;`, ";")) * number(between(mark, `dur="`, "s"))
      spots.push(Spot {
        color: group.cut('"').0,
        across: (number(between(mark, `d="M`, " ")) - frame.left) / frame.width,
        when: seconds * 1000.0 * F64(playback.speed) / F64(playback.shown),
      })
    }
  }

  spots
}

fn dots(lane: Str) -> List<Spot> {
  frame = chart_frame(lane)
  var spots = List<Spot>()
  for group in after_each(lane, `<g fill="`) {
    for dot in after_each(group.cut_text("</g>").0, "<circle") {
      spots.push(Spot {
        color: group.cut('"').0,
        across: (attribute(dot, "cx") - frame.left) / frame.width,
        when: attribute(dot, "cy") / frame.height,
      })
    }
  }

  spots
}

// The handovers of the whole run that fall in the time shown, pair by pair.
fn true_spots(plan: Plan, course: Course, lineup: Lineup, shown: Time) -> List<Spot> {
  chain.run(course, lineup, plan.time).handovers
    .filter(handover => handover.time <= shown)
    .sorted_by(handover => handover.giver)
    .map(handover => Spot {
      color: layout.color(plan.crew, lineup[handover.giver]),
      across: F64(handover.at) / F64(plan.course.length),
      when: F64(handover.time) / F64(shown),
    })
}

// A place is written to a tenth of a pixel, in a chart of 760 by 130.
fn expect_same(drawn: [Spot], expected: [Spot]) {
  expect drawn.map(spot => spot.color) == expected.map(spot => spot.color)
  for i, spot in drawn {
    expect (spot.across - expected[i].across).abs() * 760.0 <= 0.051
    expect (spot.when - expected[i].when).abs() * 130.0 <= 0.051
  }
}

// Returns how many handovers there were to check.
fn expect_true_picture(plan: Plan, playback: Playback) -> Int {
  contest = Contest(plan, lineups.candidates(plan))
  lanes = after_each(svg(contest, playback), `<g class="lane"`).map(lane => "{lane}")
  runs = contest.highlights().map(trial => (plan.course, trial))
    + contest.stationed.map(each => (each.course, each.trial))
  expect lanes.size == runs.size

  var checked = 0
  for i, (course, trial) in runs {
    expected = true_spots(plan, course, trial.candidate.lineup, playback.shown)
    expect_same(marks(lanes[i], playback), expected)
    expect_same(dots(lanes[i]), expected)
    checked += expected.size
  }

  checked
}

test "each handover has a mark and a dot, at its place and time, in the giver's color" {
  stairs = Stretch { name: "stairs", from: meters(12), to: meters(16), percent: 50 }
  course = Course { length: meters(30), stretches: [stairs], handover: 1000, fill: 2000 }
  crew = [walker(1100, 1600), walker(500, 1300), walker(1600, 1900)]
  playback = Playback { shown: each(600_000, 120_000), speed: each(1, 6, 10_000) }
  expect expect_true_picture(Plan { course, crew, time: 600_000 }, playback) > 30
}

test "so has each in a run with changes or stations" {
  crew = [walker(1100, 1600), walker(500, 1300), walker(1600, 1900)]
  course = Course {
    length: meters(30),
    handover: 1000,
    changes: [change(100_000, crew[2], 400, 900)],
  }

  stations: List<List<Position>> = [[meters(10), meters(20)], [meters(1), meters(29)]]
  playback = Playback { shown: each(600_000, 120_000), speed: 6 }
  expect expect_true_picture(Plan { course, crew, time: 600_000, stations }, playback) > 30
}

test "a starting place leaves no mark or dot" {
  crew = [walker(1100, 1600), walker(500, 1300), walker(1600, 1900)]
  course = Course {
    length: meters(30),
    handover: 1000,
    starts: [meters(5), meters(25), meters(25)],
  }

  plan = Plan { course, crew, time: 600_000, stations: [[meters(10), meters(20)]] }
  expect expect_true_picture(plan, Playback { shown: 2000, speed: 6 }) == 0
  expect expect_true_picture(plan, Playback { shown: 600_000, speed: 6 }) > 30
}

type Crew = List<(Walk, Walk)> where 1 <= it.size <= 4
type Millimeters = Int where 1000 <= it <= 20_000
type Job = Int where 0 <= it <= 2000
type Glimpse = Int where 1000 <= it <= 60_000

test "the marks and dots are true for any crew, route and time shown" (
  speeds: Crew,
  length: Millimeters,
  jobs: (Job, Job, Job),
  shown: Glimpse,
) {
  course = Course { length: meters(length) / 1000, handover: jobs.0, fill: jobs.1, pour: jobs.2 }
  crew =
    List.filled_by(speeds.size, i => Person { ..walker(speeds[i].0, speeds[i].1), name: "P{i}" })
  _ = expect_true_picture(Plan { course, crew, time: 60_000 }, Playback { shown, speed: 6 })
}

const name_parts: List<Text> = ["A", "B", "1", "Volunteer ", "Christopher ", "消防団員", "…"]

type Part = Int where 0 <= it <= 6
type Name = List<Part> where 1 <= it.size <= 5
type Names = List<Name> where 1 <= it.size <= 4

fn texts_after(text: Str, tag: Str) -> List<Text> {
  after_each(text, tag).map(rest => "{rest.cut('<').0}")
}

fn are_distinct(labels: [Text]) -> Bool { Set.of(labels).size == labels.size }

test "no two people have the same label, in the legend or in a lane" (drawn: Names) {
  names = Set.of(drawn.map(parts => parts.map(part => name_parts[part]).join(""))).keys()
  crew = names.map(name => Person { ..walker(1000, 2000), name })
  plan = Plan { course: Course { length: meters(10) }, crew, time: 1000 }
  picture = svg(Contest(plan, lineups.candidates(plan)), Playback { shown: 1000, speed: 1 })

  in_legend = texts_after(picture, `<tspan font-weight="700" fill="#1e293b">`)
  expect in_legend.size == crew.size and are_distinct(in_legend)
  for lane in after_each(picture, `<g class="lane"`) {
    on_figures = texts_after(lane, `stroke="none">`)
    expect on_figures.size == crew.size and are_distinct(on_figures)
  }
}
