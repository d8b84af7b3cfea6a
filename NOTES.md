# Notes

## Open questions
None.

## Rules that must always hold
Comments in src/ cite some of these by number.

1. Nobody passes anybody, and nobody leaves the route.
2. Nobody holds more than one bucket.
3. Buckets filled always equal buckets emptied plus those being carried.
4. A bucket is only filled at the source, only emptied at the far end, and only changes hands between
   two neighbors who stand at the same spot.
5. The recommended lineup delivered the most among those tried. All were tried with the same people and
   changes, for the same time, and from the same starting places with empty hands. Runs with stations
   are only a comparison, and never alter the table or the recommendation.
6. The picture shows the run that the report describes, with every mark at its true spot.
7. With up to 14 people, 12 stretches and 6 changes, and names of up to 50 columns, no text in the
   picture prints over other text, or runs out of its lane or the picture, at any moment.
8. Different people never have the same label.
9. With stations, nobody ever leaves their own leg, and every handover is exactly at a station. This
   comes before anyone's starting place, in every lineup alike.
10. A change alters nothing before its time, and nobody ever exceeds the speeds that they have at that
    moment.
11. The periods' deliveries add up to the run's.

## Other rules
These are the ones that neither SPEC.md nor README.md gives.

### The plan
- Numbers have a unit and at most three decimal places. Their ranges, in README.md, are ours and not
  SPEC.md's, and keep the arithmetic exact. There's no limit on the number of people.
- Names can't hold a comma, a # or a control character, and two can't differ only in case. A `lineup:`
  names everyone once.
- `stations: even` rounds each place down to a millimeter. It's a mistake if that leaves someone no leg,
  which takes more people than the route has millimeters.

### A run
- The clock ticks in milliseconds. A job of 0 s, or a `fill:` or `pour:` that's left out, takes one tick.
- The source never runs out of buckets.
- There's one handover time for the whole crew. Until it's over, the bucket is still the giver's.
- Someone who catches up with a neighbor follows at that neighbor's speed, or waits while they're busy.
- A stretch slows everyone to the same percentage of their current speed, in both directions. Where
  stretches overlap, the slowest one counts.
- A change takes effect even in mid-walk, but a job that's under way ends on time.

### The comparison
- The named orders go by starting speeds. Slowest first goes by loaded speed, then by empty speed, and
  then by the order of entry. Most burdened first goes by 1 / loaded - 1 / empty, compared exactly.
- A change begins a period even if someone already has those speeds. A handover that ends exactly at a
  change belongs to the period before, as a pour does. A period's hourly rate is the nearest whole
  number, with halves up.
- A handover point has settled if that pair's latest handovers lie within 5% of one person's average
  share of the route. That's the last quarter of them, but at least five, and at least as many as
  there are people. Each period is judged on its own handovers, and can't be judged if any pair has
  too few. A lineup has settled when all of its points have.

### The picture
- It replaces an existing file, unless that file is the plan.
- It pauses for 5 s at its end, and loops. A viewer that can't animate shows the end.
- The results in each lane's corner are for the whole run, even if `--show` cuts the picture short. With
  stations they don't say "settled", since the handover points can't move.
- Colors repeat after ten people.
- A heading breaks between names, never inside one.
- Everywhere, a person's or a stretch's name reads in the direction of its first letter, and moves no
  text around it.
- A name becomes a tag if it would leave the lane at the far end of the route, or would look like
  another, as two that differ by a doubled space do. The tag's number is the person's place in the order
  of entry.
- A figure's label shrinks with its figure, and keeps one height for the whole run, the lowest at which
  it would be clear in a queue.
- A stretch's label has its whole name and its percentage. Those that would crowd each other go in rows,
  shortest stretch first, and the lane grows to hold them.
- A figure that's kept between its posts is drawn wholly on its own side of each, or as nearly as the crew
  has room for. If either of two figures could be kept there but not both, it's the one nearer the source.
  One that can't be kept doesn't free the others.
- Changes are numbered by time, and then in the plan's order, and each number is in the person's color.
  One at the very end of what's shown is drawn, and the key lists even those that come later.
