// These tests run the real main on a simulated machine.
import server/scenarios { CommandResult, read_file, run_command, write_file }
import ./samples { saved_plan, saved_plan_names, saved_report }
import ./viewer { Panel, View }

const stairs: [u8] = embed "../examples/stairs.txt"
const tiring: [u8] = embed "../examples/tiring.txt"

const solo = "route: 10 m\ntime: 1 min\nhandover: 1 s\nperson: Ana, loaded 1 m/s, empty 2 m/s\n"

fn with_plan(plan: [u8], scene: fn()) {
  scenarios.run(main, autostart: false, () => {
    write_file("plan", plan)
    scene()
  })
}

fn saved_picture(file: Str = "bucket-chain.svg") -> View {
  viewer.view(read_file(file) else panic("it was saved"))
}

// How many of its texts have these words in them.
fn mentions(panel: Panel, words: Str) -> Int { panel.texts().count(text => text.contains(words)) }

// The options that a saved report was made with.
table options_for(name: Str) -> Str {
  "changes_three" or "changes_at_one_time"    => "--all"
  "changes_one_late" or "changes_two_late"    => "--all"
  "start_at_far_end" or "start_with_stations" => "--all"
  "stations_win"                              => "--all"
  "start_in_a_queue"                          => "--show 1"
  "file_from_windows"                         => "-o class.svg --speed 10 --show 2"
  else                                        => ""
}

fn expect_saved_report(plan: [u8], name: Str) {
  with_plan(plan, () => {
    expect run_command("plan {options_for(name)}") == CommandResult { stdout: saved_report(name) }
  })
}

test "each plan in test/plans gives its saved report" with scenarios {
  name = each(saved_plan_names())
  expect_saved_report(saved_plan(name), name)
}

test "so does each example" with scenarios {
  (plan, name) = each((stairs, "example_stairs"), (tiring, "example_tiring"))
  expect_saved_report(plan, name)
}

test "--all lists every lineup, and none beats the recommended one" with scenarios {
  with_plan(stairs, () => {
    report = run_command("plan --all").stdout
    rows = report.lines().filter(line => line.contains("%"))
    counts = rows.map(row => row.words().get(4)?.to_int() else panic("a row has a count"))
    expect counts.size == 24 and counts.reversed().is_sorted()
    expect report.contains("Recommended: {rows[0].first_bytes(19)}\n")
    expect report.contains("= {counts[0]} emptied")
  })
}

// Buckets arrive after 10, 25, 40 and 55 s.
test "someone alone has no handovers" with scenarios {
  with_plan(solo, () => {
    report = run_command("plan").stdout
    expect report.contains("no handovers")
    expect report.contains("Recommended: Ana\n4 filled = 4 emptied + 0 being carried\n")
  })
}

test "a time that's too short for any bucket is pointed out" with scenarios {
  with_plan(solo.replace("1 min", "5 s"), () => {
    expect run_command("plan").stdout.contains("No lineup delivered a bucket")
  })
}

test "handovers that are too few to judge aren't called settled or moving" with scenarios {
  with_plan(solo + "person: Ben, loaded 0.1 m/s, empty 0.1 m/s\n", () => {
    report = run_command("plan").stdout
    expect report.count("too few to tell") == 2 and report.contains("too few handovers to tell")
    expect not report.contains("settled") and not report.contains("still moving")
  })
}

// After a handover at 0 m, Ana has reached 7 m when Ben turns around, so they meet at 8 m. From
// there she takes 7 s to walk back and fill, which is just when he gets to 0 m.
test "a point that swings is reported with both of its ends" with scenarios {
  twins = solo.replace("1 min", "10 min") + "fill: 3 s\nperson: Ben, loaded 1 m/s, empty 2 m/s\n"
  with_plan(twins, () => {
    expect run_command("plan").stdout.contains("Ana to Ben  still moving between 0.0 m and 8.0 m\n")
  })
}

// A plan for people who all walk alike, and so travel up and down the route in one bunch.
fn bunch(names: [Text], route: Str, time: Str) -> Text {
  people = names.map(name => "person: {name}, loaded 1 m/s, empty 1.5 m/s\n")
  "route: {route}\ntime: {time}\nhandover: 1 s\n{people.join("")}"
}

const eight: List<Text> = ["A", "B", "C", "D", "E", "F", "G", "H"]

test "a bunch that passes its buckets on at one end hasn't settled there" with scenarios {
  with_plan(bunch(eight, "200 m", "10 min"), () => {
    report = run_command("plan").stdout
    expect report.contains("G to H  still moving between 0.6 m and 199.4 m\n")
    expect not report.contains("settled")
  })
}

test "handing out the first buckets at the source isn't settling there" with scenarios {
  with_plan(bunch(eight, "200 m", "1 min"), () => {
    report = run_command("plan").stdout
    expect report.contains("A to B  too few handovers to tell\n")
    expect not report.contains("settled")
  })
}

test "a point that moves by a few centimeters is reported with two different ends" with scenarios {
  with_plan(saved_plan("settling_by_centimeters"), () => {
    expect run_command("plan").stdout.contains("still moving between 1.46 m and 1.51 m\n")
  })
}

test "a longer time shows that a swing which a short run calls settled is widening" with scenarios {
  (time, verdict) = each(("7 min", "settled by 0:39"), ("20 min", "still moving"))
  with_plan(saved_plan("settling_in_a_short_run").replace("7 min", time), () => {
    report = run_command("plan").stdout
    expect report.lines().any(row => row.contains(verdict) and row.contains("fastest first"))
  })
}

test "a mistake in the plan exits with 1, and a missing plan with 2" with scenarios {
  with_plan(solo + "lineup: Ben", () => {
    expect run_command("plan")
      == CommandResult { exit_code: 1, stderr: "bucket-chain: plan:5: nobody is called Ben\n" }
    expect run_command("x")
      == CommandResult { exit_code: 2, stderr: "bucket-chain: \"x\": no such file or folder\n" }
    expect run_command("").exit_code == 2
  })
}

test "the picture has a lane for each row of the report" with scenarios {
  with_plan(stairs, () => {
    expect run_command("plan -o chain.svg").stdout.ends_with("Saved the picture as chain.svg\n")
    lanes = saved_picture("chain.svg").lanes
    expect lanes.map(lane => mentions(lane, " delivered in 10 min")) == [1, 1, 1]
    heading = lanes[0].labels[0]
    expect heading.lead == "Recommended: " and heading.text == "Recommended: Ben, Dev, Ana, Cleo"
    expect lanes[0].texts().has("36 delivered in 10 min")
    expect read_file("bucket-chain.svg") is none
  })
}

test "the trainer's own lineup gets a row and a lane, however it does" with scenarios {
  with_plan(concat([stairs, "lineup: Dev, Cleo, Ben, Ana\n"]), () => {
    row = run_command("plan").stdout
      .lines()
      .first_where(line => line.ends_with("your lineup"))
      .map(line => "{line}")
    expect row?.starts_with("Dev, Cleo, Ben, Ana ") == true
    lanes = saved_picture().lanes
    expect lanes.size == 4 and lanes.any(lane => lane.texts().has("Dev, Cleo, Ben, Ana"))
  })
}

test "the picture gives each person's speeds, and shows an hour at most by default" with scenarios {
  with_plan(solo.replace("1 min", "61 min"), () => {
    expect run_command("plan").exit_code == 0
    header = saved_picture().header
    expect header.labels.any(
      label => label.lead == "Ana" and label.text == "Ana loaded 1 m/s, empty 2 m/s"
    )
    expect mentions(header, "The first 1 h is shown") == 1
  })
}

test "--show shortens the picture, and not the contest" with scenarios {
  with_plan(stairs, () => {
    expect run_command("plan") == run_command("plan --show 2")
    view = saved_picture()
    expect mentions(view.header, "The first 2 min is shown") == 1
    expect view.lanes[0].texts().has("36 delivered in 10 min")
  })
}

test "-o, --speed and --show can be given together" with scenarios {
  with_plan(saved_plan("file_from_windows"), () => {
    expect run_command("plan -o class.svg --speed 10 --show 2").exit_code == 0
    caption = saved_picture("class.svg").header.texts().join(" ")
    expect caption.contains("The first 2 min is shown at 10× speed.")
  })
}

test "long names that begin alike keep their ends above the figures" with scenarios {
  with_plan(bunch(["Volunteer 1", "Volunteer 11"], "30 m", "1 min"), () => {
    expect run_command("plan").exit_code == 0
    labels = saved_picture().lanes[0].figures()
    expect labels[0].text.ends_with(" 1") and labels[1].text.ends_with(" 11")
  })
}

// This is about the file's own bytes, so it doesn't go through the viewer.
test "a name can't become markup" with scenarios {
  with_plan(solo.replace("Ana", "<b>&"), () => {
    expect run_command("plan").exit_code == 0
    svg = read_file("bucket-chain.svg") else panic("it was saved")
    expect svg.contains("&lt;b&gt;&amp;") and not svg.contains("<b>")
  })
}

test "the picture never overwrites the plan, and one that can't be saved exits with 3"
    with scenarios {
  with_plan(solo, () => {
    expect run_command("plan -o plan") == CommandResult {
      exit_code: 2,
      stderr: "bucket-chain: the picture would overwrite the plan\n",
    }

    expect read_file("plan") == solo
    unsaved = run_command("plan -o no/such/folder.svg")
    expect (unsaved.exit_code, unsaved.stdout) == (3, "") and unsaved.stderr.contains("folder.svg")
  })
}

test "everything that moves shares one loop, whose length --speed sets" with scenarios {
  with_plan(stairs, () => {
    expect run_command("plan --speed 10").exit_code == 0
    view = saved_picture()
    expect view.lanes.map(lane => lane.figures().size) == [4, 4, 4]
    expect not view.loops.is_empty() and view.loops.all(seconds => seconds == 65.0)
    expect run_command("plan --speed 0").exit_code == 2
  })
}

test "the picture's counters end at the report's numbers" with scenarios {
  with_plan(stairs, () => {
    expect run_command("plan").stdout.contains("38 filled = 36 emptied + 2 being carried")
    counts = saved_picture().lanes.map(lane => lane.counts)
    expect counts[0] == [38, 36, 2]
    expect (counts[1][1], counts[2][1]) == (30, 24)
  })
}

const trio = """
  route: 20 m
  time: 10 min
  handover: 1 s
  person: Ana, loaded 1.1 m/s, empty 1.6 m/s
  person: Ben, loaded 0.5 m/s, empty 1.3 m/s
  person: Cleo, loaded 1.6 m/s, empty 1.9 m/s
  """

fn expect_refused(lines: Str, message: Str) {
  with_plan("{trio}\n{lines}\n", () => {
    expect run_command("plan")
      == CommandResult { exit_code: 1, stderr: "bucket-chain: {message}\n" }
  })
}

test "a lineup that leaves someone out is a mistake" with scenarios {
  expect_refused("lineup: Ben, Cleo", "plan:7: this lineup leaves out Ana")
}

test "a change at the run's end is a mistake" with scenarios {
  expect_refused(
    "change: 10 min, Ana, loaded 0.6 m/s, empty 1 m/s",
    "plan:7: expected a time in whole seconds, after 0 s and before 10 min",
  )
}

test "two people can change at one time, but one can't change twice" with scenarios {
  lines = """
    change: 2 min, Ana, loaded 0.6 m/s, empty 1 m/s
    change: 120 s, Ben, loaded 0.4 m/s, empty 1 m/s
    change: 120 s, ana, loaded 0.7 m/s, empty 1 m/s
    """
  expect_refused(lines, "plan:9: Ana already changes at 2 min")
}

test "a lineup that had settled before a late change hasn't in the table or its corner"
    with scenarios {
  with_plan(concat([stairs, "change: 599 s, Ben, loaded 0.4 m/s, empty 1 m/s\n"]), () => {
    report = run_command("plan").stdout
    expect report.count("too few to tell") == 3 and not report.contains("%  settled")
    expect saved_picture().lanes.map(lane => mentions(lane, "too few to tell, held up"))
      == [1, 1, 1]
  })
}

test "a station at the route's end is a mistake" with scenarios {
  expect_refused(
    "stations: even\nstations: 8 m, 20 m",
    "plan:8: each station has to be past the one before, after 0 m and before 20 m",
  )
}

test "stations that deliver more only add their own sections to the report" with scenarios {
  (command, plan) = (each("plan", "plan --all"), saved_plan("stations_win"))
  with_plan(plan, () => {
    report = run_command(command).stdout
    expect report.contains("1 more than without stations")
    write_file("plan", plan.replace("stations:", "#"))
    expect run_command(command).stdout.cut_text("Saved").0 == report.cut_text("Stations at").0
  })
}

test "each stations line has a lane after the others, with the report's results" with scenarios {
  with_plan(tiring, () => {
    expect run_command("plan").exit_code == 0
    lanes = saved_picture().lanes.map(lane => lane.labels[..5].map(label => label.text))
    expect lanes.size == 5 and lanes[0][3] == "settled by 23:49, held up 0%"
    note = "the best lineup for these stations"
    expect lanes[3] == [
      "With stations at 7.5 m, 15 m, 22.5 m:",
      "Dev, Ana, Cleo, Ben",
      note,
      "92 delivered in 40 min",
      "held up 27%",
    ]
    expect lanes[4].has("113 delivered in 40 min") and lanes[4].has("held up 16%")
  })
}

test "starting places that are too few, out of order or off the route are a mistake"
    with scenarios {
  (places, message) = each(
    ("0 m, 10 m", "expected 3 places, one for each person"),
    ("0 m, 12 m, 11.999 m", "no starting place can be less than the one before"),
    ("0 m, 10 m, 20.001 m", "expected a place on the route, from 0 m to 20 m"),
  )
  expect_refused("start: {places}", "plan:7: {message}")
}

test "only stations that move someone from their starting place say so" with scenarios {
  plan = "{trio}\nstart: 0 m, 15 m, 20 m\nstations: 5 m, 11 m\nstations: 5 m, 15 m\n"
  with_plan(plan, () => {
    report = run_command("plan").stdout
    expect report.lines()[2] == "Starting places: 0 m, 15 m, 20 m"
    expect report.contains(
      "Stations at 5 m, 11 m\nStarting places, moved into each person's leg: 0 m, 11 m, 20 m\nBest"
    )
    expect report.contains("Stations at 5 m, 15 m\nBest")

    View { header, lanes, .. } = saved_picture()
    expect ([header] + lanes).sum(panel => mentions(panel, "starting places moved")) == 1
    expect mentions(lanes[lanes.size - 2], "starting places moved") == 1

    write_file("plan", plan.replace("stations:", "#"))
    expect run_command("plan").stdout.cut_text("Saved").0 == report.cut_text("Stations at").0
  })
}

test "with more than six people, each stations lane says the best of those tried" with scenarios {
  (name, count) = each(("stations_seven_people", 1), ("stations_seven_scattered", 3))
  with_plan(saved_plan(name), () => {
    expect run_command("plan").exit_code == 0
    lanes = saved_picture().lanes
    expect lanes.sum(lane => mentions(lane, "the best of those tried")) == count
    expect lanes.all(lane => mentions(lane, "the best lineup") == 0)
  })
}

test "a crew that starts at one spot is drawn over 11 m, and the picture says why" with scenarios {
  with_plan(saved_plan("start_in_a_queue"), () => {
    expect run_command("plan --show 1").exit_code == 0
    view = saved_picture()
    places = view.lanes[0].first_places()
    expect (places[0], places[11]) == (594.0, viewer.route_right)
    expect mentions(view.header, "drawn side by side") == 1
  })
}
