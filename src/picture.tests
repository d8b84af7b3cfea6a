// Reads the marks and dots back out of the SVG, measures them against the chart's own frame, and
// compares them with the run that the report is made from.
import ./chain
import ./layout
import ./lineups
import ./plan { Course, Lineup, Person, Position, Stretch, Time }
import ./samples { Walk, change, meters, walker }
import ./viewer { Area, Panel }

// A handover as a viewer reads it, in shares of the route and of the time that's shown.
data Spot { color: Text, across: F64, when: F64 }

fn chart_of(lane: Panel) -> Area {
  [chart] = lane.areas(:chart) else panic("a lane has one chart")
  chart
}

fn share_across(chart: Area, x: F64) -> F64 { (x - chart.left) / (chart.right - chart.left) }

fn mark_spots(lane: Panel, playback: Playback) -> List<Spot> {
  chart = chart_of(lane)
  lane.marks.map(mark => Spot {
    color: mark.color,
    across: share_across(chart, mark.x),
    when: mark.seconds * 1000.0 * F64(playback.speed) / F64(playback.shown),
  })
}

fn dot_spots(lane: Panel) -> List<Spot> {
  chart = chart_of(lane)
  lane.dots.map(dot => Spot {
    color: dot.color,
    across: share_across(chart, dot.x),
    when: (dot.y - chart.top) / (chart.bottom - chart.top),
  })
}

// The handovers of the whole run that fall in the time shown, pair by pair.
fn true_spots(plan: Plan, course: Course, lineup: Lineup, shown: Time) -> List<Spot> {
  chain.run(course, lineup, plan.time).handovers
    .filter(handover => handover.time <= shown)
    .sorted_by(handover => handover.giver)
    .map(handover => Spot {
      color: layout.color(plan.crew, lineup[handover.giver]),
      across: F64(handover.at) / F64(plan.course.length),
      when: F64(handover.time) / F64(shown),
    })
}

// A place is written to a tenth of a pixel.
fn expect_same(drawn: [Spot], expected: [Spot]) {
  expect drawn.map(spot => spot.color) == expected.map(spot => spot.color)
  for i, spot in drawn {
    expect (spot.across - expected[i].across).abs() * viewer.route_width <= 0.051
    expect (spot.when - expected[i].when).abs() * viewer.chart_height <= 0.051
  }
}

// Returns how many handovers there were to check.
fn expect_true_picture(plan: Plan, playback: Playback) -> Int {
  contest = Contest(plan, lineups.candidates(plan))
  lanes = viewer.view(svg(contest, playback)).lanes
  runs = contest.highlights().map(trial => (plan.course, trial))
    + contest.stationed.map(each => (each.course, each.trial))
  expect lanes.size == runs.size

  var checked = 0
  for i, (course, trial) in runs {
    expected = true_spots(plan, course, trial.candidate.lineup, playback.shown)
    expect_same(mark_spots(lanes[i], playback), expected)
    expect_same(dot_spots(lanes[i]), expected)
    checked += expected.size
  }

  checked
}

test "each handover has a mark and a dot, at its place and time, in the giver's color" {
  stairs = Stretch { name: "stairs", from: meters(12), to: meters(16), percent: 50 }
  course = Course { length: meters(30), stretches: [stairs], handover: 1000, fill: 2000 }
  crew = [walker(1100, 1600), walker(500, 1300), walker(1600, 1900)]
  playback = Playback { shown: each(600_000, 120_000), speed: each(1, 6, 10_000) }
  expect expect_true_picture(Plan { course, crew, time: 600_000 }, playback) > 30
}

test "so has each in a run with changes or stations" {
  crew = [walker(1100, 1600), walker(500, 1300), walker(1600, 1900)]
  course = Course {
    length: meters(30),
    handover: 1000,
    changes: [change(100_000, crew[2], 400, 900)],
  }

  stations: List<List<Position>> = [[meters(10), meters(20)], [meters(1), meters(29)]]
  playback = Playback { shown: each(600_000, 120_000), speed: 6 }
  expect expect_true_picture(Plan { course, crew, time: 600_000, stations }, playback) > 30
}

test "a starting place leaves no mark or dot" {
  crew = [walker(1100, 1600), walker(500, 1300), walker(1600, 1900)]
  course = Course {
    length: meters(30),
    handover: 1000,
    starts: [meters(5), meters(25), meters(25)],
  }

  plan = Plan { course, crew, time: 600_000, stations: [[meters(10), meters(20)]] }
  expect expect_true_picture(plan, Playback { shown: 2000, speed: 6 }) == 0
  expect expect_true_picture(plan, Playback { shown: 600_000, speed: 6 }) > 30
}

type Crew = List<(Walk, Walk)> where 1 <= it.size <= 4
type Millimeters = Int where 1000 <= it <= 20_000
type Job = Int where 0 <= it <= 2000
type Glimpse = Int where 1000 <= it <= 60_000

test "the marks and dots are true for any crew, route and time shown" (
  speeds: Crew,
  length: Millimeters,
  jobs: (Job, Job, Job),
  shown: Glimpse,
) {
  course = Course { length: meters(length) / 1000, handover: jobs.0, fill: jobs.1, pour: jobs.2 }
  crew =
    List.filled_by(speeds.size, i => Person { ..walker(speeds[i].0, speeds[i].1), name: "P{i}" })
  _ = expect_true_picture(Plan { course, crew, time: 60_000 }, Playback { shown, speed: 6 })
}

const name_parts: List<Text> = ["A", "B", "1", "Volunteer ", "Christopher ", "消防団員", "…"]

type Part = Int where 0 <= it <= 6
type Name = List<Part> where 1 <= it.size <= 5
type Names = List<Name> where 1 <= it.size <= 4

fn are_distinct(labels: [Text]) -> Bool { Set.of(labels).size == labels.size }

test "no two people have the same label, in the key or in a lane" (drawn: Names) {
  names = Set.of(drawn.map(parts => parts.map(part => name_parts[part]).join(""))).keys()
  crew = names.map(name => Person { ..walker(1000, 2000), name })
  plan = Plan { course: Course { length: meters(10) }, crew, time: 1000 }
  contest = Contest(plan, lineups.candidates(plan))
  view = viewer.view(svg(contest, Playback { shown: 1000, speed: 1 }))

  in_key = view.header.labels.filter_map(label => label.lead)
  expect in_key.size == crew.size and are_distinct(in_key)
  for lane in view.lanes {
    on_figures = lane.figures().map(label => label.text)
    expect on_figures.size == crew.size and are_distinct(on_figures)
  }
}
