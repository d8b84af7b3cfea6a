# Notes

## Open questions
None.

## Rules that must always hold
1. Nobody passes anybody, and nobody leaves the route.
2. Nobody holds more than one bucket.
3. Buckets filled always equal buckets emptied plus those being carried.
4. A bucket is only filled at the source, only emptied at the far end, and only changes hands between
   two neighbors who stand at the same spot.
5. The recommended lineup delivered the most among those tried, and all were tried with the same
   people and changes for the same time. Runs with stations are only a comparison, and don't count: a
   `stations:` line never alters the table or the recommendation.
6. The picture shows the run that the report describes, with every mark at its true spot.
7. With up to 14 people, 12 stretches and 6 changes, and names of up to 50 columns, no text in the
   picture prints over other text, or runs out of its lane or the picture, at any moment. README.md has
   the rule for the width of text.
8. Different people never have the same label.
9. With stations, nobody ever leaves their own leg, and every handover is exactly at a station.
10. A change alters nothing before its time, and nobody ever exceeds the speeds that they have at that
    moment.
11. The periods' deliveries add up to the run's.
12. Every lineup is tried from the same starting places, with empty hands. With stations, rule 9 comes
    first: whoever's place is outside their leg starts at its nearer end, in every lineup alike.

## Other rules
- Without a `start:` line, everyone's starting place is the source, so a short run includes the time to
  spread out. With stations, that puts each at their leg's end nearer the source. Waiting there for the
  first bucket counts as held up, like any other wait at a station.
- If stations move anyone from their place in a `start:` line, that `stations:` line's part of the report
  lists where everyone did start, and its lane says that places were moved.
- People walk back empty-handed, and the source never runs out of buckets.
- There's one handover time for the whole crew, and it stops both people.
- A bucket counts as filled when filling ends, and as delivered when pouring ends. During a handover
  it's still the giver's.
- Someone who catches up with a neighbor follows at that neighbor's speed, or waits while they're busy.
  People take up no room on the route.
- The clock ticks in milliseconds. A job of 0 s, or a `fill:` or `pour:` that's left out, takes one tick.
- A stretch slows everyone to the same percentage, in both directions. Where stretches overlap, the
  slowest one counts.
- A change takes effect even in mid-walk, and stretches slow the new speeds too. A job under way ends on
  time. A change to the speeds that someone already has still begins a period.
- A handover or pour that ends exactly at a change belongs to the period before. A period's hourly rate
  is the nearest whole number, with halves up.
- `stations: even` rounds each place down to a millimeter. It's a mistake if that leaves someone no leg,
  which takes more people than the route has millimeters.
- A `stations:` line is run with every lineup that was tried. Of those that deliver most with it, the
  one that `--all` lists first is reported. A large crew's lineup that's matched to the legs comes after
  all of those, and is only run with its own `stations:` line.
- A crew of more than six tries only the orders that README.md lists, and the report says that it's
  not every order. One that wasn't tried may deliver more.
- No plan is refused for being slow to run.
- Named orders go by starting speeds.
- Slowest first goes by loaded speed, then by empty speed, and then by the order of entry.
- Most burdened first goes by 1 / loaded - 1 / empty, compared exactly. People who are equally
  burdened keep their slowest-first order.
- Lineups that delivered as many are ranked in three groups: those that settled in the last period, then
  those that are "too few to tell" there but settled in their latest period in which no pair had too few
  handovers, and then the rest. Within a group, the one held up least goes first, and then the first tried.
- A handover point has settled if that pair's latest handovers lie within 5% of one person's average
  share of the route. That's the last quarter of them, but at least five, and at least as many as
  there are people. "Still moving" covers both a point that swings forever and one that needs more
  time. Each period is judged on its own handovers. A lineup has settled when all of its points have in
  the last period.
- Numbers in a plan have a unit and at most three decimal places. Their ranges, in README.md, are ours
  and not SPEC.md's, and keep the arithmetic exact. There's no limit on the number of people.
- Names can't hold a comma, a # or a control character, and two can't differ only in case. A `lineup:`
  names everyone once.
- The picture replaces an existing file, unless that file is the plan.
- A figure's label is the person's whole name if that stays in the lane at the far end of the route.
  Otherwise it's a tag, # and their place in the order of entry, which the key gives with the whole
  name. Names that would look alike, such as two that differ by a doubled space, get tags too.
- A label keeps one height for the whole run, the lowest at which it would be clear in a queue. A
  raised one is joined to its figure by a pole, which no other label covers.
- A lane's heading gives everyone's whole name, from left to right as the figures stand. It breaks between
  names, never inside one.
- Everywhere in the picture, a person's or a stretch's name reads in the direction of its first letter, and
  moves no text around it. The report prints names as they were entered, so a terminal may reorder them.
- Colors repeat after ten people. With more than 14, figures and their labels are drawn smaller.
- Each stretch has its whole name and percentage above a bracket from its start to its end. Those that
  would crowd each other go in rows, shortest stretch first, and the lane grows to hold them.
- A figure that's kept between its posts is drawn wholly on its own side of each, or as nearly as the crew
  has room for. If either of two figures could be kept there but not both, it's the one nearer the source.
  One that can't be kept doesn't free the others.
- A lane with stations is headed by their places and its lineup. Its corner doesn't say "settled", since
  its handover points can't move.
- Changes are numbered by time, and then in the plan's order. Each one's line is labeled with its number
  beside the chart, in the person's color. One at the very end of what's shown is drawn, and the key
  lists even those that come later.
- The results in each lane's corner are for the whole run, even if `--show` cuts the picture short.
- The picture pauses for 5 s at its end, and loops. A viewer that can't animate shows the end.
