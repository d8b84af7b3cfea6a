// Words the results of a contest.
import unicode
import ./chain { Chain }
import ./contest { Contest, Stationed, Trial }
import ./lineups
import ./periods { Period }
import ./plan { Course, Person, Position }
import ./quantity { clock_text, distance_text, rounded_distance_text, speeds_text, time_text }
import ./settling { Point }

pub fn text(contest: Contest, lists_all: Bool) -> Text {
  best = contest.recommended()
  (course, lineup) = (contest.plan.course, best.candidate.lineup)
  var sections: List<Text> = [
    "{summary(contest)}\nEach lineup is listed from the source to the far end.\n{starts_line(course)}",
    comparison(if lists_all { contest.trials } else { contest.highlights() }),
    recommendation(contest),
  ]
  if not course.changes.is_empty() {
    chain = best.replay(course)
    sections.append(
      periods.split(course, chain.now).map(period => period_text(period, chain, lineup))
    )
  } else if not best.points.is_empty() {
    sections.push(handover_points(best.points, lineup))
  }

  sections.append(contest.stationed.map(stationed => stations_text(stationed, contest)))
  sections.join("\n")
}

pub fn summary(contest: Contest) -> Text {
  plan = contest.plan
  people = plan.crew.size.with_noun("person", "people")
  tried = contest.trials.size.with_noun("lineup", "lineups")
  scope = if lineups.tries_every_order(plan) { "every order" } else { "not every order" }
  "{people} on {distance_text(plan.course.length)} for {time_text(plan.time)}. Tried {tried} ({scope})."
}

// It's empty if the plan doesn't say where people start.
pub fn starts_line(course: Course, before_unit: Str = " ") -> Text {
  if course.starts.is_empty() { return "" }
  "Starting places: {places_text(course.starts, before_unit)}\n"
}

fn places_text(places: [Position], before_unit: Str = " ") -> Text {
  places.map(at => distance_text(at, before_unit)).join(", ")
}

fn names(trial: Trial) -> Text { trial.candidate.lineup.map(person => person.name).join(", ") }

pub fn ideas(trial: Trial) -> Text { trial.candidate.ideas.map(idea => idea.label).join(", ") }

pub fn balance(trial: Trial) -> Text {
  match trial.balance() {
    :alone => "no handovers"
    :too_few => "too few to tell"
    :settled(since) => "settled by {clock_text(since)}"
    :moving => "still moving"
  }
}

// The share of the crew's time in which someone was slowed or stopped by a neighbor, or waited for
// one at a station.
pub fn held_up(trial: Trial) -> Text {
  share = F64(trial.held_up) / F64(trial.time * trial.candidate.lineup.size)
  "{(100.0 * share).to_fixed(0)}%"
}

fn comparison(trials: [Trial]) -> Text {
  var rows: List<List<Text>> = [["Lineup", "Delivered", "Held up", "Handover points"]]
  for trial in trials {
    rows.push([names(trial), "{trial.delivered}", held_up(trial), balance(trial), ideas(trial)])
  }

  unicode.format_table(rows, [:left, :right, :right])
}

fn counts(trial: Trial) -> Text {
  "{trial.filled} filled = {trial.delivered} emptied + {trial.carried} being carried"
}

fn recommendation(contest: Contest) -> Text {
  best = contest.recommended()
  var lines = "Recommended: {names(best)}\n{counts(best)}\n"
  ties = contest.trials[1..].count(trial => trial.delivered == best.delivered)
  if best.delivered == 0 {
    lines.add("No lineup delivered a bucket, so this says little. Try a longer time.\n")
  } else if ties > 0 {
    lines.add("{ties.with_noun("other lineup", "other lineups")} delivered as many.\n")
  }

  lines
}

fn deliveries(period: Period, chain: Chain) -> Text {
  count = period.delivered(chain)
  "From {clock_text(period.from)}: {count} delivered, {period.hourly_rate(count)} an hour\n"
}

fn period_text(period: Period, chain: Chain, lineup: [Person]) -> Text {
  var lines = deliveries(period, chain)
  for change in period.changes(chain.course) {
    lines.add("{change.person.name} changes to {speeds_text(change.speeds)}\n")
  }

  lines + handover_points(period.points(chain), lineup)
}

fn handover_points(points: [Point], lineup: [Person]) -> Text {
  var rows = List<List<Text>>()
  for i, point in points {
    rows.push(["{lineup[i].name} to {lineup[i + 1].name}", point_text(point)])
  }

  unicode.format_table(rows, [])
}

fn point_text(point: Point) -> Text {
  match point {
    :too_few => "too few handovers to tell"
    :settled(at, since) => "settled at {rounded_distance_text(at)} by {clock_text(since)}"
    :moving(low, high) => {
      (from, to) = quantity.distinct_distance_texts(low, high)
      "still moving between {from} and {to}"
    }
  }
}

fn stations_text(stationed: Stationed, contest: Contest) -> Text {
  (course, trial) = (stationed.course, stationed.trial)
  var lines = "Stations at {places_text(course.stations)}\n"
  if course.moved_starts() is some(places) {
    lines.add("Starting places, moved into each person's leg: {places_text(places)}\n")
  }

  best = if lineups.tries_every_order(contest.plan) {
    "Best with these"
  } else {
    "Best of those tried"
  }

  lines.add("{best}: {names(trial)}\n{counts(trial)}\n")
  gain = difference(trial.delivered - contest.recommended().delivered)
  lines.add("Held up {held_up(trial)}. Delivered {gain} without stations.\n")
  if not course.changes.is_empty() {
    chain = trial.replay(course)
    for period in periods.split(course, chain.now) { lines.add(deliveries(period, chain)) }
  }

  lines
}

fn difference(gain: Int) -> Text {
  if gain > 0 { "{gain} more than" } else if gain < 0 { "{-gain} fewer than" } else { "as many as" }
}
