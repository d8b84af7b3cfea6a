// Compares the chain with a plain model that takes one tick at a time, and calls none of its code.
import ./chain { Handover }
import ./plan { Person, Speeds, Stretch }
import ./samples { change, drawn_changes, meters, walker }

// `busy` counts down the ticks that are left of a job.
data Walker { at: Int = 0, has_bucket: Bool = false, busy: Int = 0 }

data Model {
  walkers: List<Walker>,
  filled: Int = 0,
  emptied: Int = 0,
  held_up: Int = 0,
  handovers: List<Handover> = [],
}

fn Model.start_jobs(edit self, course: Course) {
  last = @walkers.size - 1
  for i in 0..=last {
    me = @walkers[i]
    if me.busy > 0 { continue }
    if i == 0 and me.at == 0 and not me.has_bucket { @walkers[i].busy = max(course.fill, 1) }
    if i == last and me.at == course.length and me.has_bucket {
      @walkers[i].busy = max(course.pour, 1)
    }

    if i < last and me.has_bucket and @walkers[i + 1] == (Walker { at: me.at }) {
      @walkers[i].busy = max(course.handover, 1)
      @walkers[i + 1].busy = max(course.handover, 1)
    }
  }
}

// The nanometers covered in a tick by someone who is stepping onto the nanometer that starts at
// `ground`.
fn model_stride(course: Course, speed: Int, ground: Int) -> Int {
  slowest = course.stretches.filter(s => s.from <= ground < s.to).map(s => s.percent).min() else 100
  speed * 1000 * slowest / 100
}

fn Model.walk(edit self, course: Course, lineup: [Person]) {
  for i in reverse 0..lineup.size {
    if @walkers[i].busy > 0 or not @walkers[i].has_bucket { continue }
    wanted = model_stride(course, lineup[i].loaded, @walkers[i].at)
    room = (course.stations.get(i) else @walkers.get(i + 1)?.at else course.length) - @walkers[i].at
    @walkers[i].at += min(wanted, room)
    if room < wanted and i + 1 < lineup.size { @held_up += 1 }
  }

  for i in 0..lineup.size {
    if @walkers[i].busy > 0 or @walkers[i].has_bucket { continue }
    wanted = model_stride(course, lineup[i].empty, @walkers[i].at - 1)
    room = @walkers[i].at - (course.stations.get(i - 1) else @walkers.get(i - 1)?.at else 0)
    @walkers[i].at -= min(wanted, room)
    if room < wanted and i > 0 { @held_up += 1 }
  }
}

fn Model.finish_jobs(edit self, now: Time) {
  for i in 0..@walkers.size {
    if @walkers[i].busy == 0 { continue }
    @walkers[i].busy -= 1
    if @walkers[i].busy > 0 { continue }
    @walkers[i].has_bucket = not @walkers[i].has_bucket
    if @walkers[i].has_bucket {
      if i == 0 { @filled += 1 }
    } else if i == @walkers.size - 1 {
      @emptied += 1
    } else {
      @handovers.push(Handover { giver: i, at: @walkers[i].at, time: now })
    }
  }
}

fn expect_same_as_model(course: Course, lineup: [Person], time: Time) {
  var model = Model { walkers: lineup.map(_ => Walker {}) }
  for i, place in course.starts { model.walkers[i].at = place }
  for i, station in course.stations {
    if model.walkers[i].at > station { model.walkers[i].at = station }
    if model.walkers[i + 1].at < station { model.walkers[i + 1].at = station }
  }

  var people = copy lineup
  for now in 1..=time {
    // This tick runs from now - 1 to now.
    for due in course.changes.filter(each => each.time == now - 1) {
      for i, person in lineup {
        if person != due.person { continue }
        people[i].loaded = due.speeds.loaded
        people[i].empty = due.speeds.empty
      }
    }

    model.start_jobs(course)
    model.walk(course, people)
    model.finish_jobs(now)
  }

  var chain = Chain(course, lineup)
  chain.run_until(time)
  expect chain.handovers == model.handovers
  expect chain.workers.map(w => (Int(w.at), w.buckets == 1))
    == model.walkers.map(w => (w.at, w.has_bucket))
  expect (chain.filled, chain.emptied, chain.held_up)
    == (model.filled, model.emptied, model.held_up)
}

// A short route and brisk walkers fit many trips into a few thousand ticks.
type Brisk = Int where 1000 <= it <= 10_000
type Brief = Int where 0 <= it <= 150
type Decimeter = Int where 0 <= it <= 10
type Share = Int where 20 <= it <= 100
type Tenth = Int where 1 <= it < 40
type Leg = Int where 1 <= it <= 199  // in millimeters
type Few<T> = List<T> where it.size <= 5

test "a run is the same as one that's taken tick by tick" (
  first: (Brisk, Brisk),
  others: Few<(Brisk, Brisk)>,
  slow: Few<(Decimeter, Decimeter, Share)>,
  jobs: (Brief, Brief, Brief),
  tiring: Few<(Tenth, u8, Speeds)>,
  legs: [Leg; 5],
  scattered: [Decimeter; 6],
) {
  stretches = slow.map(((a, b, percent)) => Stretch {
    name: "slow",
    from: meters(min(a, b)) / 10,
    to: meters(max(a, b)) / 10,
    percent,
  })

  lineup = [walker(first.0, first.1)] + others.map(((loaded, empty)) => walker(loaded, empty))
  changes = drawn_changes(tiring, lineup, tenth => 100 * tenth)
  course = Course {
    length: meters(1),
    stretches,
    handover: jobs.0,
    fill: jobs.1,
    pour: jobs.2,
    changes,
  }

  expect_same_as_model(course, lineup, 4000)

  stations = List.filled_by(others.size, i => Position(legs[..i + 1].sum() * meters(1) / 1000))
  expect_same_as_model(Course { ..course, stations }, lineup, 4000)

  starts = scattered[..lineup.size].sorted().map(place => Position(meters(place) / 10))
  expect_same_as_model(Course { ..course, starts }, lineup, 4000)
  expect_same_as_model(Course { ..course, stations, starts }, lineup, 4000)
}

test "a long run with stairs is the same as one that's taken tick by tick" {
  stairs = Stretch { name: "stairs", from: meters(12), to: meters(17), percent: 45 }
  course = Course { length: meters(30), stretches: [stairs], handover: 1500, fill: 3000, pour: 900 }
  lineup = [walker(1370, 1100), walker(610, 1930), walker(990, 730), walker(830, 1410)]
  expect_same_as_model(course, lineup, 600_000)
}

test "so is one with changes, and stations at the stairs' edge and on them" {
  stairs = Stretch { name: "stairs", from: meters(12), to: meters(17), percent: 45 }
  lineup = [walker(1370, 1100), walker(610, 1930), walker(990, 730), walker(830, 1410)]
  course = Course {
    length: meters(30),
    stretches: [stairs],
    handover: 1500,
    changes: [change(100_000, lineup[1], 2010, 2300), change(170_000, lineup[3], 310, 470)],
    stations: [meters(5), meters(12), meters(15)],
  }

  expect_same_as_model(course, lineup, 300_000)
}

test "so is one that starts in any way at the ends, the stations or a stretch's edges" {
  starts = [each(0..=4), each(0..=4), each(0..=4)].map(place => Position(meters(place) / 4))
  if not starts.is_sorted() { return }
  mud = Stretch { name: "mud", from: meters(1) / 2, to: meters(3) / 4, percent: 45 }
  course = Course { length: meters(1), stretches: [mud], handover: 30, starts }
  lineup = [walker(3370, 2100), walker(1610, 4930), walker(2990, 2730)]
  expect_same_as_model(course, lineup, 2000)
  expect_same_as_model(Course { ..course, stations: [meters(1) / 4, mud.to] }, lineup, 2000)
}
