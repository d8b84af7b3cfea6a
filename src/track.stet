// Values that change over time, kept as the few keyframes that an animation needs.
import ./plan { Time }

// A value that jumps. Each key holds until the next one.
pub type Steps { pub readonly keys: List<(Time, Int)> }

pub fn Steps.new(start: Int) -> Steps { Steps { keys: [(0, start)] } }

pub fn Steps.last(self) -> Int { @keys[@keys.size - 1].1 }

pub fn Steps.set(edit self, time: Time, value: Int) {
  if value == @last() { return }
  if @keys[@keys.size - 1].0 == time { _ = @keys.pop() }
  @keys.push((time, value))
}

// How far a glide may stray from a value that it was given.
const tolerance = 0.05

// A value that moves in a straight line from each key to the next.
pub type Glide {
  pub readonly keys: List<(Time, F64)>,

  // The slopes that the last line can have and still pass close to every value that it replaced.
  lowest_slope: F64 = -F64.infinity(),
  highest_slope: F64 = F64.infinity(),
}

pub fn Glide.new(start: F64) -> Glide { Glide { keys: [(0, start)] } }

pub fn Glide.last(self) -> F64 { @keys[@keys.size - 1].1 }

// Stretches the last line if it can reach this value, and otherwise starts another.
pub fn Glide.move_to(edit self, time: Time, value: F64) {
  require time > @keys[@keys.size - 1].0

  if @keys.size > 1
      and @lowest_slope <= slope(@keys[@keys.size - 2], time, value) <= @highest_slope {
    _ = @keys.pop()
  } else {
    @lowest_slope = -F64.infinity()
    @highest_slope = F64.infinity()
  }

  start = @keys[@keys.size - 1]
  @lowest_slope = max(@lowest_slope, slope(start, time, value - tolerance))
  @highest_slope = min(@highest_slope, slope(start, time, value + tolerance))
  @keys.push((time, value))
}

fn slope(from: (Time, F64), time: Time, value: F64) -> F64 { (value - from.1) / F64(time - from.0) }

test "steps keep only the changes" {
  var steps = Steps(0)
  for (time, value) in [(0, 1), (5, 1), (7, 2), (9, 2)] { steps.set(time, value) }
  expect steps.keys == [(0, 1), (7, 2)]
}

test "a glide keeps only the corners" {
  var glide = Glide(0.0)
  for time in 1..=20 { glide.move_to(time, F64(min(time, 10))) }
  expect glide.keys == [(0, 0.0), (10, 10.0), (20, 10.0)]
}
