// Decides where each figure is drawn. People take up no room on the route, but their figures do,
// so it takes three steps:
// 1. Each figure aims for its person's true spot, but stops half a figure short of a post.
// 2. Those that overlap are spread apart, since people who meet are at one point.
// 3. Any that this pushed onto or past a post is brought back, as far as the crew has room.
//
// Step 2 knows nothing of posts, so it needs step 3 after it. Step 3 can't stand in for step 1,
// because someone who waits at a station would then be spread from the post itself, and would push
// away the neighbor who comes to meet them.
import ./chain { Worker }
import ./layout { route_left, route_width, x_of }
import ./plan { Course }
import ./spacing { Range, anywhere }

// A crowd at either end has to stay clear of the tap and the tank.
const route = Range { low: route_left, high: route_left + route_width }

// What fits exactly mustn't be lost to rounding. This is far less than a millimeter of any route.
const slack = 1e-9

// How a leg's width compares with a figure's.
type Fit = short | exact | roomy

data Leg { fit: Fit, middle: F64, between_posts: Range }

fn Leg.new(course: Course, i: Size, gap: F64) -> Leg {
  (start, end) = (x_of(course, course.leg_start(i)), x_of(course, course.leg_end(i)))
  width = end - start
  Leg {
    fit: if width > gap { :roomy } else if width + slack >= gap { :exact } else { :short },
    middle: (start + end) / 2.0,

    // The route's own ends have no posts.
    between_posts: Range {
      low: if course.stations.get(i - 1) is none { anywhere.low } else { start },
      high: if course.stations.get(i) is none { anywhere.high } else { end },
    },
  }
}

fn legs_of(course: Course, crew_size: Int) -> List<Leg> {
  List.filled_by(crew_size, i => Leg(course, i, layout.figure_gap(crew_size)))
}

pub fn has_short_leg(course: Course) -> Bool {
  legs_of(course, course.stations.size + 1).any(leg => leg.fit is :short)
}

// What stays the same throughout a run. The lists have a range for each place in the lineup.
pub type Placement {
  course: Course,
  gap: F64,
  aims: List<Range>,    // for step 1
  bounds: List<Range>,  // for step 3
}

pub fn Placement.new(course: Course, crew_size: Int) -> Placement {
  (legs, gap) = (legs_of(course, crew_size), layout.figure_gap(crew_size))
  Placement { course, gap, aims: legs.map(leg => leg.aim(gap)), bounds: crew_bounds(legs, gap) }
}

// The middle of each worker's figure.
pub fn Placement.figures(self, workers: [Worker]) -> List<F64> {
  aimed = List.filled_by(workers.size, i => @aims[i].nearest(x_of(@course, workers[i].at)))
  var places = spacing.spread(aimed, @gap, route)
  for i, bound in @bounds { places[i] = bound.nearest(places[i]) }
  places
}

// A figure that has no room to walk stands in the middle of its leg.
fn Leg.aim(self, gap: F64) -> Range {
  if @fit is :roomy { inset(@between_posts, gap) } else { Range { low: @middle, high: @middle } }
}

// Where as much of a figure as possible is inside the range, and not just its middle.
fn inset(range: Range, gap: F64) -> Range {
  half = min(gap, range.high - range.low) / 2.0
  Range { low: range.low + half, high: range.high - half }
}

// Each end of a figure's bounds is at least `gap` past the same end of the one before, so figures
// that stand apart still do when they're brought back inside them.
fn crew_bounds(legs: [Leg], gap: F64) -> List<Range> {
  limits = post_limits(legs, gap)
  List.filled_by(legs.size, i => {
    (wanted, on_route) = (inset(limits[i], gap), route.leaving_room(i, legs.size, gap))
    Range { low: on_route.nearest(wanted.low), high: on_route.nearest(wanted.high) }
  })
}

// How far each figure can go before it, or one that it pushes, passes a post that holds it. Going
// from the source, posts hold each figure whose leg isn't short, if the crew still fits on the
// route.
fn post_limits(legs: [Leg], gap: F64) -> List<Range> {
  var limits = List.filled(legs.size, anywhere)
  for i, leg in legs {
    if i > 0 { limits[i].low = limits[i - 1].low + gap }
    held = limits[i].within(leg.between_posts)
    Range { low, high } = held.within(route.leaving_room(i, legs.size, gap))
    if leg.fit is not :short and high - low + slack >= 0.0 { limits[i] = held }
  }

  for i in reverse 1..legs.size {
    limits[i - 1].high = min(limits[i - 1].high, limits[i].high - gap)
  }

  limits
}
