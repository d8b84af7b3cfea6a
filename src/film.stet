// Records a run as tracks that an animation can play.
import ./chain { Chain, Handover }
import ./placement { Placement }
import ./plan { Course, Person, Time }
import ./track { Glide, Steps }

pub data Actor {
  person: Person,
  x: Glide,
  buckets: Steps = Steps(0),
  is_walking: Steps = Steps(0),  // 1 or 0
}

pub data Film {
  actors: List<Actor>,
  filled: Steps = Steps(0),
  emptied: Steps = Steps(0),
  carried: Steps = Steps(0),
  handovers: List<Handover> = [],
}

pub fn record(course: Course, lineup: [Person], end: Time) -> Film {
  var chain = Chain(course, lineup)
  placement = Placement(course, lineup.size)
  start = placement.figures(chain.workers)
  var film = Film {
    actors: List.filled_by(lineup.size, i => Actor { person: lineup[i], x: Glide(start[i]) }),
  }

  while chain.now < end {
    (then, were_at) = (chain.now, chain.workers.map(worker => worker.at))
    chain.step(end)
    places = placement.figures(chain.workers)
    for i, worker in chain.workers {
      edit actor = film.actors[i]
      actor.x.move_to(chain.now, places[i])
      actor.buckets.set(chain.now, worker.buckets)
      actor.is_walking.set(then, if worker.at == were_at[i] { 0 } else { 1 })
    }

    film.filled.set(chain.now, chain.filled)
    film.emptied.set(chain.now, chain.emptied)
    film.carried.set(chain.now, chain.carried())
  }

  for edit actor in film.actors { actor.is_walking.set(end, 0) }
  film.handovers = chain.handovers
  film
}
