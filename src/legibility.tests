// Checks that a class can read the picture, within the limits that README.md gives.
import unicode
import ./animation { Playback }
import ./contest { Contest, Trial }
import ./layout
import ./lineups
import ./picture
import ./plan { Course, Percent, Person, Plan, Position, Speed, Speeds, Stretch }
import ./plan_file
import ./quantity { clock_text, distance_text, speeds_text }
import ./samples { change, drawn_changes, meters, saved_plan, saved_report }
import ./viewer {
  Area, Label, Panel, View, is_on_figure, route_left, route_pixels, route_right, x_of,
}

// A picture, and the contest that it should show.
data Drawn { contest: Contest, view: View }

fn draw(plan: Plan, speed: Int = 6) -> Drawn {
  contest = Contest(plan, lineups.candidates(plan))
  Drawn { view: viewer.view(picture.svg(contest, Playback { shown: plan.time, speed })), contest }
}

// One for each lane.
fn Drawn.trials(self) -> List<Trial> {
  @contest.highlights() + @contest.stationed.map(each => each.trial)
}

fn draw_saved(name: Str) -> Drawn { draw(plan_file.parse(saved_plan(name))) }

table Alphabet | letters: Str {
  ordinary     | "lexandra de la Cruz"
  narrow       | "i"
  wide         | "W"
  chinese      | "消防"
  hebrew       | "\u{5d3}\u{5df} "
}

type Columns = Int where 1 <= it <= 50
type FewColumns = Int where 1 <= it <= 14

// Short names have a case of their own so that they're drawn often.
type Spelling = short(Alphabet, FewColumns) | any_length(Alphabet, Columns)

// Each index has its own first letter.
fn Spelling.name_for(self, index: Int) -> Text {
  (alphabet, columns): (Alphabet, Int) = match self {
    :short(letters, few) => (letters, few)
    :any_length(letters, many) => (letters, many)
  }

  unicode.truncate("{Char('A' + u8(index))}{alphabet.letters.repeat(columns)}", columns, "").trim()
}

// In fortieths of the route, so that stretches often touch.
type Spot = Int where 0 <= it < 40
type Crew = List<(Spelling, Speed, Speed)> where 1 <= it.size <= 14
type Stretches = List<(Spelling, Spot, Spot, Percent)> where it.size <= 12
type Meters = Int where 1 <= it <= 10_000

// The legs between stations, in 500ths of the route. The last person has what's left.
type Leg = Int where 1 <= it <= 38

// When someone changes, in quarters of a second, who, and to what. There are few times, so that
// changes often share one.
type Quarter = Int where 1 <= it < 20
type Tiring = List<(Quarter, u8, Speeds)> where it.size <= 6

// A starting place, in sevenths of the route, so that people often share one.
type Seventh = Int where 0 <= it <= 7

data Sketch {
  crew: Crew,
  stretches: Stretches,
  route: Meters,
  legs: [Leg; 13]? = none,
  tiring: Tiring = [],
  starts: [Seventh; 14]? = none,
}

fn Sketch.plan(self) -> Plan {
  length = meters(@route)
  var crew = List<Person>(), stretches = List<Stretch>()
  for i, (spelling, loaded, empty) in @crew {
    crew.push(Person { name: spelling.name_for(i), loaded, empty })
  }

  for i, (spelling, a, b, percent) in @stretches {
    (from, to) = (length / 40 * min(a, b), length / 40 * (max(a, b) + 1))
    stretches.push(Stretch { name: spelling.name_for(i), from, to, percent })
  }

  var stations = List<List<Position>>()
  if @legs is some(legs) and crew.size > 1 {
    stations.push(List.filled_by(crew.size - 1, i => Position(length / 500 * legs[..i + 1].sum())))
  }

  changes = drawn_changes(@tiring, crew, quarters => 250 * quarters)
  var course = Course { length, stretches, handover: 200, changes }
  if @starts is some(starts) {
    course.starts = starts[..crew.size].sorted().map(sevenths => Position(length * sevenths / 7))
  }

  Plan { course, crew, time: 5000, stations }
}

fn is_stretch(label: Label) -> Bool { label.color == "#92400e" }

test "stretches that touch, overlap or lie at an end have clear labels" {
  name =
    each("stretches_touching", "names_twelve_alike", "stretches_at_both_ends", "stretches_twelve")
  draw_saved(name).expect_clear_stretches()
}

// Each stretch has its whole label, right above a bracket of its own from its start to its end.
fn Drawn.expect_clear_stretches(self) {
  course = @contest.plan.course
  for lane in @view.lanes {
    expect lane.faults(is_stretch) == []
    labels = lane.labels.filter(is_stretch)
    brackets = lane.areas(:bracket)
    expect labels.size == course.stretches.size and brackets.size == labels.size
    for stretch in course.stretches {
      i = labels.find_where(label => label.text == "{stretch.name} {stretch.percent}%")
        else panic("{stretch.name} has no label")
      (area, bracket) = (labels[i].area, brackets[i])
      expect area.left <= (bracket.left + bracket.right) / 2.0 <= area.right
      expect 0.0 <= bracket.top - area.bottom <= 2.0
      for (x, at) in [(bracket.left, stretch.from), (bracket.right, stretch.to)] {
        expect (x - x_of(at, course.length)).abs() <= 0.051
      }

      expect not lane.labels.any(label => label.area.touches(bracket))
      expect not brackets[..i].any(other => other.touches(bracket))
    }
  }
}

test "every stretch can be read, and shows where it starts and ends" (sketch: Sketch) {
  draw(sketch.plan()).expect_clear_stretches()
}

test "long names stay clear of each other in a queue" {
  name = each("stretches_touching", "names_twelve_alike", "names_too_long")
  draw_saved(name).expect_clear_names()
}

test "names that fit are used, and a pole joins each raised one to its figure's head" {
  lane = draw_saved("stretches_touching").view.lanes[0]
  labels = lane.figures()
  expect labels.map(label => label.text) == ["Benjamin", "Dominic", "Alexandra", "Charlotte"]
  poles = lane.areas(:pole)
  expect poles.size == 3
  for i, pole in poles {
    expect 0.0 <= pole.top - labels[i].area.bottom <= 2.0 and pole.bottom >= labels[3].area.bottom
  }
}

// The line from a label straight down to its figure.
fn line_to_figure(label: Label) -> Label {
  bottom = F64.infinity()
  Label { ..label, area: Area { left: -1.0, right: 1.0, top: label.area.bottom, bottom } }
}

// Each label is clear, and is right above its own figure with no other label in between. It's the
// person's name, or else the key has it next to that name.
fn Drawn.expect_clear_names(self) {
  for i, trial in @trials() {
    lane = @view.lanes[i]
    expect lane.faults(is_on_figure) == []
    labels = lane.figures()
    expect Set.of(labels.map(label => label.text)).size == trial.candidate.lineup.size
    for place, person in trial.candidate.lineup {
      label = labels[place]
      line = line_to_figure(label)
      expect label.figure == person.name and label.area.left < 0.0 < label.area.right
      expect not labels.any(other => other.ever_touches(line))

      entry = "{label.text} {person.name} loaded "
      expect label.text == person.name
        or @view.header.labels.any(key => key.text.starts_with(entry))
    }
  }
}

test "every figure's label can be read at every moment, and says who it is" (sketch: Sketch) {
  draw(sketch.plan()).expect_clear_names()
}

fn is_heading(label: Label) -> Bool {
  label.size == 15.0 and not label.text.contains(" delivered in ")
}

fn heading(lane: Panel) -> Text {
  lane.labels.filter(is_heading).map(line => line.text).join(" ")
}

test "a long lineup's heading is the report's recommendation" {
  name = each("names_twelve_alike", "names_too_long")
  expected = saved_report(name)
    .lines()
    .first_where(line => line.starts_with("Recommended:"))
    .map(line => "{line}")
  expect heading(draw_saved(name).view.lanes[0]) == expected
}

fn Drawn.expect_whole_headings(self) {
  var leads: List<Text> = @contest.highlights().map(_ => "")
  leads[0] = "Recommended: "
  for stations in @contest.plan.stations {
    leads.push("With stations at {stations.map(at => distance_text(at)).join(", ")}: ")
  }

  expect @view.lanes.size == leads.size
  for i, trial in @trials() {
    lane = @view.lanes[i]
    names = trial.candidate.lineup.map(person => person.name).join(", ")
    expect heading(lane) == leads[i] + names
    expect lane.faults(is_heading) == []
  }
}

test "every heading gives everyone, in order, clear of the results" (sketch: Sketch) {
  draw(sketch.plan()).expect_whole_headings()
}

fn Drawn.expect_posts(self) {
  plan = @contest.plan
  wanted = @contest.highlights().map(_ => List<Position>()) + plan.stations
  for i, lane in @view.lanes {
    posts = lane.areas(:post)
    expect posts.size == wanted[i].size
    for j, post in posts {
      expect (post.left - x_of(wanted[i][j], plan.course.length)).abs() <= 0.051
      expect lane.figures().all(label => label.area.bottom <= post.top - 5.0)
    }
  }
}

test "each station has a post in its own lane, below the figures' labels" (sketch: Sketch) {
  draw(sketch.plan()).expect_posts()
}

fn Drawn.expect_starts_listed(self) {
  lines = @view.header.texts()
  listed = lines.join(" ").cut_text("Starting places: ").1.map(rest => "{rest.cut_text(" Each").0}")
  places = @contest.plan.course.starts.map(at => distance_text(at))
  if places.is_empty() { expect listed is none } else { expect listed == places.join(", ") }
  expect not lines.any(line => line.cut(' ').0 is "m" | "m,")
}

test "the text at the top lists any starting places, each beside its unit" (sketch: Sketch) {
  draw(sketch.plan()).expect_starts_listed()
}

test "the longest list of starting places can be read, and so can the note that they moved" {
  route = each(1, 100, 10_000)
  crew = List.filled(14, (Spelling.any_length(:wide, 50), Speed(9999), Speed(9999)))
  drawn = draw(Sketch { crew, stretches: [], route, legs: [1; 13], starts: [6; 14] }.plan())
  drawn.expect_starts_listed()
  drawn.expect_all_text_clear()
}

test "the text at the top of every picture explains queues" (sketch: Sketch) {
  expect draw(sketch.plan()).view.header.labels.any(label => {
    label.text == "People at one spot are drawn side by side. Marks show the true spots."
  })
}

test "in every lane, the figures set off from their starting places" {
  (name, places): (Str, List<F64>) = each(
    ("start_spread_out", [route_left, 373.3, 626.7, route_right]),
    ("start_alone", [576.0]),
    ("start_at_far_end", [854.0, route_right]),
    ("start_with_stations", [291.0, 466.8, 842.0]),
  )
  lanes = draw_saved(name).view.lanes
  expect not lanes.is_empty()
  for lane in lanes { expect lane.first_places() == places }
}

fn warns_of_short_legs(lane: Panel) -> Bool {
  lane.labels.any(label => label.text == "short legs can push figures past their posts")
}

test "someone whose leg has room stays between their posts, after three legs that don't" {
  lane = draw_saved("stations_short_legs").view.lanes[2]
  eli = lane.labels.first_where(label => label.figure == "Eli") else panic("he's in the crew")
  for (_, x) in eli.moves { expect 522.8 < x < 553.2 }
  expect warns_of_short_legs(lane)
}

// Cleo's leg ends at 165.6.
test "standing apart on the route comes before standing between posts" {
  lane = draw_saved("stations_short_first_legs").view.lanes[2]
  expect lane.first_places() == [route_left, 146.0, 172.0, 198.0]
  expect warns_of_short_legs(lane)
}

test "just the lanes with a leg that's narrower than a figure warn of it" (sketch: Sketch) {
  drawn = draw(sketch.plan())
  length = drawn.contest.plan.course.length
  var expected = drawn.contest.highlights().map(_ => false)
  for stations in drawn.contest.plan.stations {
    ends = [Position(0)] + stations + [Position(length)]
    expected.push(any i in 1..ends.size { route_pixels * (ends[i] - ends[i - 1]) < 26 * length })
  }

  expect drawn.view.lanes.map(warns_of_short_legs) == expected
}

fn is_change(label: Label) -> Bool { label.text.starts_with("change ") }

// The key has every change. Each that's shown has a line across every chart, at its time, and a
// label beside the chart, in the same order.
fn Drawn.expect_changes(self, shown: Int) {
  plan = @contest.plan
  key = @view.header.texts().join(" ")
  for i, each in plan.course.changes {
    (_, some(rest)) = key.cut_text("Change {i + 1} at {clock_text(each.time)}: ")
      else panic("the key lacks change {i + 1}")
    who = if rest.starts_with("#") { rest.cut(' ').1 } else { rest }
    expect who?.starts_with("{each.person.name} changes to {speeds_text(each.speeds)}") == true
  }

  wanted = plan.course.changes.filter(each => each.time <= shown)
  for lane in @view.lanes {
    lines = lane.areas(:change)
    labels = lane.labels.filter(is_change)
    expect lines.size == wanted.size and labels.size == wanted.size
    zero = lane.labels.first_where(label => label.text == "0:00") else panic("time starts there")

    // A time's baseline is 4 pixels below its line.
    chart_top = zero.area.top + zero.size - 4.0
    for i, line in lines {
      expect (line.left, line.right) == (route_left, route_right)
      depth = viewer.chart_height * F64(wanted[i].time) / F64(shown)
      expect (line.top - chart_top - depth).abs() <= 0.051
      expect labels[i].text == "change {i + 1}" and labels[i].area.left > line.right
      expect labels[i].color == layout.color(plan.crew, wanted[i].person)
      if i > 0 { expect labels[i - 1].area.top < labels[i].area.top }
      if lines.size == 1 { expect labels[i].area.top < line.top < labels[i].area.bottom }
    }
  }
}

test "each change is in the key, and is a labeled line across every chart" (sketch: Sketch) {
  draw(sketch.plan()).expect_changes(5000)
}

test "a change has no line if --show ends before it" {
  plan = plan_file.parse(saved_plan("changes_three"))
  contest = Contest(plan, lineups.candidates(plan))
  (minutes, count) = each((4, 0), (5, 2), (19, 2), (20, 3))
  view = viewer.view(picture.svg(contest, Playback { shown: minutes * 60_000, speed: 6 }))
  expect view.lanes[0].labels.count(is_change) == count
  Drawn { contest, view }.expect_changes(minutes * 60_000)
}

test "six changes are clear at either end of the longest axes, and more stay in their lane" {
  (count, first) = (each(6, 120), each(1000, 43_000_000, 86_280_000))
  ana = Person { name: "W".repeat(50), loaded: 19, empty: 19 }
  changes = List.filled_by(count, i => change(first + 1000 * i, ana, 101, 101))
  plan = Plan { course: Course { length: meters(10_000), changes }, crew: [ana], time: 86_400_000 }
  drawn = draw(plan)
  drawn.expect_changes(plan.time)
  if count == 6 { drawn.expect_all_text_clear() }
  expect not drawn.view.lanes[0].faults(is_change).any(fault => fault.ends_with("runs out"))
}

fn Drawn.expect_all_text_clear(self) {
  panels = [@view.header] + @view.lanes
  expect panels.flat_map(panel => panel.faults(_ => true)) == []
  for i in 1..panels.size {
    expect panels[i - 1].frame.bottom <= panels[i].frame.top
    expect panels[i].frame.bottom <= @view.height
  }
}

test "the crowded plans' captions, counts and axes are clear too" {
  name = each(
    "stretches_touching",
    "names_twelve_alike",
    "stretches_at_both_ends",
    "names_too_long",
    "stretches_twelve",
  )
  draw_saved(name).expect_all_text_clear()
}

test "no text prints over other text, or runs out of its lane or the picture" (sketch: Sketch) {
  draw(sketch.plan()).expect_all_text_clear()
}

test "14 people, 12 stretches and 6 changes can be read, with names of up to 50 columns" {
  spelling = Spelling.any_length(each(Alphabet.all), each(1, 4, 9, 13, 30, 50))
  var crew = List<(Spelling, Speed, Speed)>(), stretches = List<(Spelling, Spot, Spot, Percent)>()
  for i in 0..14 { crew.push((spelling, 9999 - 510 * i, 3333 + 410 * i)) }
  for i in 0..12 { stretches.push((spelling, i * 39 / 11, i * 39 / 11, 100)) }
  tiring = List.filled_by(6, i => (Quarter(19), u8(13 - i), Speeds { loaded: 9999, empty: 9999 }))
  drawn = draw(Sketch { crew, stretches, route: 2, legs: [1; 13], tiring }.plan())
  drawn.expect_changes(5000)
  drawn.expect_clear_stretches()
  drawn.expect_clear_names()
  drawn.expect_whole_headings()
  drawn.expect_all_text_clear()
}

// One person's lineup has every idea's name. A short route has the largest counts, and a long one
// has the widest axis.
test "the longest captions, results and axes are clear" {
  (route, shown) = each((1, 600_000), (10_000, 86_340_000))
  crew: List<Person> = [Person { name: "W".repeat(22), loaded: 9999, empty: 9999 }]
  plan = Plan { course: Course { length: meters(route) }, crew, time: 86_399_999, lineups: [crew] }
  contest = Contest(plan, lineups.candidates(plan))
  view = viewer.view(picture.svg(contest, Playback { shown, speed: 10_000 }))
  Drawn { contest, view }.expect_all_text_clear()
}

// The pause takes nearly all of the loop, and Chloe crosses the route in a tenth of a second.
test "a queue's labels stay apart at the highest --speed" {
  crew: List<Person> = [
    Person { name: "Chloe", loaded: 10_000, empty: 10_000 },
    Person { name: "David", loaded: 10_000, empty: 7000 },
    Person { name: "Emma", loaded: 3000, empty: 3000 },
  ]
  plan = Plan { course: Course { length: meters(1), handover: 3 }, crew, time: 5000 }
  draw(plan, speed: 10_000).expect_clear_names()
}
