// Records a run as tracks that an animation can play.
import ./chain { Chain, Handover }
import ./layout { route_left, route_width }
import ./plan { Course, Person, Time }
import ./posts { Room }
import ./track { Glide, Steps }

pub data Actor {
  person: Person,
  x: Glide,
  buckets: Steps = Steps(0),
  is_walking: Steps = Steps(0),  // 1 or 0
}

pub data Film {
  actors: List<Actor>,
  filled: Steps = Steps(0),
  emptied: Steps = Steps(0),
  carried: Steps = Steps(0),
  handovers: List<Handover> = [],
}

pub fn record(course: Course, lineup: [Person], end: Time) -> Film {
  var chain = Chain(course, lineup)
  rooms = posts.rooms(course)
  start = figure_places(chain, rooms)
  var film = Film {
    actors: List.filled_by(lineup.size, i => Actor { person: lineup[i], x: Glide(start[i]) }),
  }

  while chain.now < end {
    (then, were_at) = (chain.now, chain.workers.map(worker => worker.at))
    chain.step(end)
    places = figure_places(chain, rooms)
    for i, worker in chain.workers {
      edit actor = film.actors[i]
      actor.x.move_to(chain.now, places[i])
      actor.buckets.set(chain.now, worker.buckets)
      actor.is_walking.set(then, if worker.at == were_at[i] { 0 } else { 1 })
    }

    film.filled.set(chain.now, chain.filled)
    film.emptied.set(chain.now, chain.emptied)
    film.carried.set(chain.now, chain.carried())
  }

  for edit actor in film.actors { actor.is_walking.set(end, 0) }
  film.handovers = chain.handovers
  film
}

// People who meet are at one point of the route, so their figures are moved apart, to stand on
// either side of it. A crowd at either end has to stay clear of the tap and the tank.
fn figure_places(chain: Chain, rooms: [Room]) -> List<F64> {
  gap = layout.figure_gap(chain.workers.size)
  places = List.filled_by(chain.workers.size, i => place_in_leg(chain, i, gap))
  var apart = layout.spread(places, gap, route_left, route_left + route_width)
  for i, room in rooms { apart[i] = room.nearest(apart[i]) }
  apart
}

// Someone who waits at a station stands on their own side of its post, where they'll hand over.
fn place_in_leg(chain: Chain, i: Size, gap: F64) -> F64 {
  course = chain.course
  x = layout.x_of(course, chain.workers[i].at)
  if course.stations.is_empty() { return x }
  Room { left: start, right: end } = posts.leg(course, i)
  if end - start <= gap { return (start + end) / 2.0 }
  behind = if i > 0 { max(x, start + gap / 2.0) } else { x }
  if i < course.stations.size { min(behind, end - gap / 2.0) } else { behind }
}
