// What the trainer enters. Everything is a whole number of small units, so that a run is exact and
// repeats on every machine.

pub const nanometers_per_meter = 1_000_000_000
pub const max_length = 10_000 * nanometers_per_meter
pub const max_time = 24 * 60 * 60 * 1000

// Nanometers from the source.
pub type Position = Int where 0 <= it <= max_length
pub type Length = Int where nanometers_per_meter <= it <= max_length

// Milliseconds.
pub type Time = Int where 0 <= it <= max_time

// Millimeters a second.
pub type Speed = Int where 10 <= it <= 10_000
pub type Percent = Int where 1 <= it <= 100

// The nanometers that someone covers in one millisecond.
pub type Stride = Int where 1 <= it <= 10_000_000

pub type Direction = forward | back

pub data Speeds { loaded: Speed, empty: Speed }

// Someone in the crew, with the speeds that they start with.
pub data Person { name: Text, loaded: Speed, empty: Speed }

pub fn Person.starting_speeds(self) -> Speeds { Speeds { loaded: @loaded, empty: @empty } }

// From `time` on, this person has these speeds.
pub data Change { time: Time, person: Person, speeds: Speeds }

// In order of time. Those at one time are in the plan's order.
pub type Changes = List<Change> where every i in 1..it.size { it[i - 1].time <= it[i].time }

// A part of the route on which everyone keeps only `percent` of their speed.
pub data Stretch { name: Text, from: Position, to: Position, percent: Percent }

// What a lineup faces: the route, how long each job takes, whose speeds change, and any stations
// and starting places.
pub data Course {
  length: Length,
  stretches: List<Stretch> = [],
  handover: Time = 0,
  fill: Time = 0,
  pour: Time = 0,
  changes: Changes = [],
  stations: List<Position> = [],
  starts: List<Position> = [],  // by place in the lineup, or empty if the plan doesn't say
}

// Whether these places cut a route into one leg for each person.
pub fn are_stations(places: [Position], length: Length, crew_size: Int) -> Bool {
  places.size + 1 == crew_size
    and (places.all(at => 0 < at < length))
    and every i in 1..places.size { places[i - 1] < places[i] }
}

// Whether these places put everyone on the route, in order.
pub fn are_starts(places: [Position], length: Length, crew_size: Int) -> Bool {
  places.size == crew_size and places.all(at => at <= length) and places.is_sorted()
}

pub fn Course.suits(self, crew_size: Int) -> Bool {
  (@stations.is_empty() or are_stations(@stations, @length, crew_size))
    and (@starts.is_empty() or are_starts(@starts, @length, crew_size))
}

// The ends of the leg of whoever is at i in the lineup. Without stations, it's the whole route.
pub fn Course.leg_start(self, i: Size) -> Position { @stations.get(i - 1) else 0 }
pub fn Course.leg_end(self, i: Size) -> Position { @stations.get(i) else @length }

// Where whoever is at i in the lineup sets off. Nobody may be outside their own leg (rule 9 of
// NOTES.md), so a place that's beyond it gives way to the leg's nearer end.
pub fn Course.starting_place(self, i: Size) -> Position {
  (@starts.get(i) else 0).clamp(@leg_start(i), @leg_end(i))
}

// Where everyone sets off, if the stations move anyone from a place that the plan gave them.
pub fn Course.moved_starts(self) -> List<Position>? {
  claim (result else @starts).size == @starts.size
  claim every i, place in result else @starts { place == @starting_place(i) }

  places = List.filled_by(@starts.size, i => @starting_place(i))
  if places == @starts { none } else { places }
}

// People in order from the source.
pub type Lineup = List<Person>

pub data Plan {
  course: Course,
  crew: Lineup,                         // in the order that they were entered
  time: Time,                           // how long each lineup works
  lineups: List<Lineup> = [],           // the trainer's own ideas
  stations: List<List<Position>> = [],  // each set is compared with the chain
}
  where not crew.is_empty(),
    time > 0,
    course.stations.is_empty(),
    course.suits(crew.size),
    course.changes.all(change => 0 < change.time < time),
    stations.all(places => are_stations(places, course.length, crew.size))

// Whether a lineup has everyone in the crew exactly once, and nobody else.
pub spec fn is_whole_crew(lineup: [Person], crew: [Person]) -> Bool {
  is_permutation(lineup, crew) and lineup.all_distinct(person => person)
}

pub spec fn Plan.has_whole_lineups(self) -> Bool {
  @crew.all_distinct(person => person) and every lineup in @lineups { is_whole_crew(lineup, @crew) }
}

// At an edge, what counts is the ground that the person is about to step on.
fn Stretch.is_underfoot(self, at: Position, direction: Direction) -> Bool {
  match direction {
    :forward => @from <= at < @to
    :back => @from < at <= @to
  }
}

// The share of their speed that people keep here. Where stretches overlap, the slowest one counts.
pub fn Course.percent_kept(self, at: Position, direction: Direction) -> Percent {
  var percent: Percent = 100
  for stretch in @stretches {
    if stretch.is_underfoot(at, direction) { percent = min(percent, stretch.percent) }
  }

  percent
}

// How fast a person goes if nobody is in the way.
pub fn Course.stride(self, speeds: Speeds, at: Position, direction: Direction) -> Stride {
  claim result <= 1000 * if direction is :forward { speeds.loaded } else { speeds.empty }

  speed = if direction is :forward { speeds.loaded } else { speeds.empty }
  speed * @percent_kept(at, direction) * 10
}

// The distance to the next place where the ground changes or the leg at i ends.
pub fn Course.distance_to_edge(self, i: Size, at: Position, direction: Direction) -> Int {
  var nearest: Int = if direction is :forward { @leg_end(i) - at } else { at - @leg_start(i) }
  for stretch in @stretches {
    for edge in [stretch.from, stretch.to] {
      distance = if direction is :forward { edge - at } else { at - edge }
      if distance > 0 { nearest = min(nearest, distance) }
    }
  }

  nearest
}
