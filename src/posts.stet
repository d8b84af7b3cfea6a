// Keeps figures between their stations' posts, when those on short legs would push them out.
import ./layout { figure_gap, route_left, route_width, x_of }
import ./plan { Course }

// What fits exactly mustn't be lost to rounding. This is far less than a millimeter of any route.
const slack = 1e-9

// Where a figure's middle may be, in pixels.
pub data Room { left: F64, right: F64 }

pub fn Room.nearest(self, x: F64) -> F64 { min(max(x, @left), @right) }

fn Room.within(self, other: Room) -> Room {
  Room { left: max(@left, other.left), right: min(@right, other.right) }
}

fn Room.spans(self, width: F64) -> Bool { @right - @left + slack >= width }

pub fn leg(course: Course, i: Size) -> Room {
  Room { left: x_of(course, course.leg_start(i)), right: x_of(course, course.leg_end(i)) }
}

// The route's own ends have no posts.
fn between_posts(course: Course, i: Size) -> Room {
  Room {
    left: if i > 0 { leg(course, i).left } else { -F64.infinity() },
    right: if i < course.stations.size { leg(course, i).right } else { F64.infinity() },
  }
}

pub fn has_short_leg(course: Course) -> Bool {
  count = course.stations.size + 1
  any i in 0..count { not leg(course, i).spans(figure_gap(count)) }
}

// Where the figure at i leaves enough of the route for the others.
fn on_route(i: Size, count: Int) -> Room {
  Room {
    left: route_left + figure_gap(count) * F64(i),
    right: route_left + route_width - figure_gap(count) * F64(count - 1 - i),
  }
}

// Each figure's room, or none without stations. Each end is at least a figure past the same end of
// the room before, so figures that stand apart still do when they're moved into their rooms.
pub fn rooms(course: Course) -> List<Room> {
  if course.stations.is_empty() { return [] }
  limits = post_limits(course)
  List.filled_by(limits.size, i => {
    Room { left, right } = limits[i]

    // As much of the figure as possible is on its own side of a post, and not just its middle.
    inset = min(figure_gap(limits.size), right - left) / 2.0
    route = on_route(i, limits.size)
    Room { left: route.nearest(left + inset), right: route.nearest(right - inset) }
  })
}

// How far each figure can go before it, or one that it pushes, passes a post that holds it. Going
// from the source, posts hold each figure whose leg has room, if the crew still fits on the route.
fn post_limits(course: Course) -> List<Room> {
  count = course.stations.size + 1
  gap = figure_gap(count)
  var limits = List.filled(count, Room { left: -F64.infinity(), right: F64.infinity() })
  for i in 0..count {
    if i > 0 { limits[i].left = limits[i - 1].left + gap }
    held = limits[i].within(between_posts(course, i))
    if leg(course, i).spans(gap) and held.within(on_route(i, count)).spans(0.0) { limits[i] = held }
  }

  for i in reverse 1..count {
    limits[i - 1].right = min(limits[i - 1].right, limits[i].right - gap)
  }

  limits
}
