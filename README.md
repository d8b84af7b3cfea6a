# The self-balancing bucket chain

This command helps a trainer show a class that a bucket chain can organize itself. Nobody has an assigned
station. Everyone carries forward until relieved, and then walks back to take the next bucket from the
person behind. If the people stand in the right order, the places where they hand over settle by themselves.

You describe a route and a crew in a text file, which is called a plan. The command tries several orders,
or lineups, for the same time, and recommends the one that delivered most. It also saves an animated SVG
picture, in which handover marks pile up along the route.

The main rules are proved: nobody passes anybody, no bucket is lost, and no lineup that was tried delivered
more than the recommended one. The drawing and the wording of the report are only tested.
[How sure it is](#how-sure-it-is) has the whole list.

## Compare some lineups

This plan is in examples/stairs.txt:

```text
# Four volunteers carry water from a tap, up a flight of stairs, to a tank.
route: 30 m
slow: stairs, 12 m to 16 m, 50%

time: 10 min
handover: 1 s
fill: 2 s
pour: 1.5 s

person: Ana, loaded 1.1 m/s, empty 1.6 m/s
person: Ben, loaded 0.5 m/s, empty 1.3 m/s
person: Cleo, loaded 1.6 m/s, empty 1.9 m/s
person: Dev, loaded 0.8 m/s, empty 1.5 m/s
```

Build the command and give it the plan, from the project's folder:

    stet build
    tmp/main examples/stairs.txt

It prints this report:

```text
4 people on 30 m for 10 min. Tried 24 lineups (every order).
Each lineup is listed from the source to the far end.

Lineup               Delivered  Held up  Handover points
Ben, Dev, Ana, Cleo         36       1%  settled by 6:11  slowest first, most burdened first
Ana, Ben, Cleo, Dev         30      22%  still moving     as entered
Cleo, Ana, Dev, Ben         24      42%  still moving     fastest first

Recommended: Ben, Dev, Ana, Cleo
38 filled = 36 emptied + 2 being carried
3 other lineups delivered as many.

Ben to Dev   settled at 4.9 m by 5:35
Dev to Ana   settled at 12.2 m by 5:12
Ana to Cleo  settled at 17.8 m by 6:11

Saved the picture as bucket-chain.svg
```

The table shows the recommended lineup, and the others that have a name. *Held up* is the share of the
crew's time that's spent slowed or stopped by a neighbor, or waiting for one at a station. A handover point
has *settled* when that pair keeps meeting at about the same place. *Still moving* covers both a point that
swings forever and one that needs more time. The lines at the end say where each pair of the recommended
lineup hands over.

Open bucket-chain.svg in a browser to watch the run. It has a lane for each row of the table.

### Before you show it to a class

**Try a longer time before you trust "settled".** A short run can call a swing settled while it's still
widening, and a longer time shows that. With this plan, fastest first is "settled by 0:39", but with
`time: 20 min` it's "still moving".

```text
route: 100 m
time: 7 min
handover: 1 s
fill: 2 s
person: Ana, loaded 1.6 m/s, empty 1.2 m/s
person: Ben, loaded 0.9 m/s, empty 1.1 m/s
start: 0 m, 100 m
```

**Lower `--show` from about a dozen people,** or the picture plays jerkily. In headless Chromium, 12 people
for 1 h played at 6 frames a second, and at about 25 with `--show 10`. With dozens of people, the file also
runs to tens of megabytes.

### Options

| Option | What it does |
|-|-|
| `-o FILE` | Saves the picture there. With `/dev/stdout` it's printed, and the report goes to standard error. |
| `--speed N` | Plays N times faster than life. The default is 6. |
| `--show MINUTES` | Draws at most this much of the run. The default is 60. |
| `--all` | Lists every lineup that was tried. |

The command exits with 1 for a mistake in the plan, 2 for a wrong option or a plan that can't be read,
and 3 if it can't write its output.

## Write your own plan

A plan needs a route, a time, a handover time and at least one person. This one has every kind of line:

```text
route: 30 m                       # 1 m to 10000 m
time: 10 min                      # how long each lineup works, in s, min or h, up to 24 h
handover: 1 s                     # it stops both people
fill: 2 s                         # optional
pour: 1.5 s                       # optional
slow: stairs, 12 m to 16 m, 50%   # any number of these, with the share of speed that's kept

person: Ana, loaded 1.1 m/s, empty 1.6 m/s   # 0.01 m/s to 10 m/s
person: Ben, loaded 0.5 m/s, empty 1.3 m/s
lineup: Ana, Ben                  # optional: orders of your own to try, from the source

change: 5 min, Ana, loaded 0.6 m/s, empty 1 m/s   # any number of these
stations: 12 m                    # any number of these, each with a place for each pair, or `even`
start: 0 m, 20 m                  # optional: where each person starts, from the source
```

## Show someone tiring, and compare assigned stations

Stations only suit the crew that they were measured for, while the chain finds new points when someone
tires. This is examples/tiring.txt, and its report:

```text
route: 30 m
time: 40 min
handover: 1 s
fill: 2 s
pour: 1.5 s
slow: stairs, 12 m to 16 m, 50%
person: Ana, loaded 1.1 m/s, empty 1.6 m/s
person: Ben, loaded 0.5 m/s, empty 1.3 m/s
person: Cleo, loaded 1.6 m/s, empty 1.9 m/s
person: Dev, loaded 0.8 m/s, empty 1.5 m/s
change: 20 min, Dev, loaded 0.4 m/s, empty 1 m/s
stations: even
stations: 4.9 m, 12.2 m, 17.8 m
```

```text
4 people on 30 m for 40 min. Tried 24 lineups (every order).
Each lineup is listed from the source to the far end.

Lineup               Delivered  Held up  Handover points
Ben, Dev, Ana, Cleo        139       0%  settled by 23:49  slowest first, most burdened first
Ana, Ben, Cleo, Dev        114      20%  still moving      as entered
Cleo, Ana, Dev, Ben        106      30%  still moving      fastest first

Recommended: Ben, Dev, Ana, Cleo
141 filled = 139 emptied + 2 being carried

From 0:00: 72 delivered, 216 an hour
Ben to Dev   settled at 4.9 m by 5:35
Dev to Ana   settled at 12.2 m by 5:12
Ana to Cleo  settled at 17.9 m by 6:11

From 20:00: 67 delivered, 201 an hour
Dev changes to loaded 0.4 m/s, empty 1 m/s
Ben to Dev   settled at 5.4 m by 22:32
Dev to Ana   settled at 10.0 m by 22:45
Ana to Cleo  settled at 16.5 m by 23:49

Stations at 7.5 m, 15 m, 22.5 m
Best with these: Dev, Ana, Cleo, Ben
94 filled = 92 emptied + 2 being carried
Held up 27%. Delivered 47 fewer than without stations.
From 0:00: 50 delivered, 150 an hour
From 20:00: 42 delivered, 126 an hour

Stations at 4.9 m, 12.2 m, 17.8 m
Best with these: Ben, Dev, Ana, Cleo
115 filled = 113 emptied + 2 being carried
Held up 16%. Delivered 26 fewer than without stations.
From 0:00: 70 delivered, 210 an hour
From 20:00: 43 delivered, 129 an hour

Saved the picture as bucket-chain.svg
```

The picture gets one more lane for each `stations:` line.

## The fine points

### Which lineups are tried, and how they're ranked

The command always tries the order that you entered, your own lineups, slowest first, fastest first, and
*most burdened first*, which starts with whoever loses most time to carrying a bucket. With up to six
people it also tries every other order. With more, it tries each swap of two neighbors in slowest first,
and the report says that it's not every order.

Lineups that delivered as many are ranked in three groups. First come those that settled in the last
period, which is the whole run if nobody changes speed. Next come those that are "too few to tell" there,
but had settled in their latest period that could be judged, and then the rest. Within a group, the one
held up least goes first, and then the first that was tried.

### Changes and stations

A **change** gives someone new speeds from that moment, in every run. Its time is a whole number of
seconds, above 0 and before the run's end, and one person can't change twice at one time. The changes
cut the run into periods. The recommendation goes by the whole time, and "settled" in the table by the
last period.

**Stations** are strictly rising and strictly inside the route, and `even` divides it equally. They give
each person a leg, and whoever reaches a station first waits there. Each line is run with every lineup
that was tried, so it takes about as long again, and the best is reported. They're only a comparison,
and never alter the recommendation or the table.

With more than six people, each `stations:` line also gets one lineup that's matched to its legs:
- The people are listed by 1 / loaded + 1 / empty at their starting speeds, largest first. Equals stay
  slowest first.
- The legs are listed shortest first, where a meter that's slowed to P% counts as 100 / P meters. Equals go
  from the source.
- Both are compared exactly. The first person gets the first leg listed, and so on.

That lineup is reported only if it delivers more with those stations than every other that was tried. It
isn't in the table, or counted in the first line. The report and the lane then say "best of those tried",
whichever wins, because another order may still deliver more.

### Where people start

Everyone sets off from the source, unless a `start:` line scatters them. Add
`start: 0 m, 10 m, 20 m, 30 m` to examples/stairs.txt and run it for 20 min, and the same handover points
turn up:

```text
Ben to Dev   settled at 4.9 m by 5:27
Dev to Ana   settled at 12.2 m by 4:48
Ana to Cleo  settled at 17.9 m by 6:03
```

A plan can have one such line, anywhere, with one place for each person. The first place is for whoever
is first in a lineup, and so on. Each is from 0 m to the route's length, and none is less than the one
before, though people may share a place. Everyone starts with empty hands and walks back at once, and the
first person has to reach the source before filling.

The report's third line and the top of the picture list the places. The figures set off from them in each
loop, and they leave no mark.

Runs with stations begin at the same places, except that nobody is ever outside their own leg. Someone
whose place is outside it starts at its nearer end. That comparison is then not quite like for like, so its
lane says so, and its part of the report has a line such as
`Starting places, moved into each person's leg: 0 m, 10 m, 17.8 m, 30 m`.

Without a `start:` line, a short run includes the time that it takes to spread out. With stations, everyone
then starts at their leg's end nearer the source, which isn't pointed out, and waiting there for the first
bucket counts as held up.

### Where figures are drawn

People take up no room on the route, but their figures do. Those at one spot are drawn side by side, and the
marks show the true spots, as the top of every picture says.

**A queue can cover almost half of the route,** so it can look like a crew that has spread out. A figure is
3.4% of the route wide, or less with more than 14 people. From the first figure's middle to the last's, a
queue of 4 covers 10%, one of 12 covers 38% and one of 14 covers 44%. Twelve people at the end of a 30 m
route are drawn from 18.7 m to 30 m.

With stations, the middle of each figure whose leg is at least a figure wide stays between its posts, whenever
the whole crew can then still stand apart, in order, on the route. Otherwise, standing apart on the route comes
first. Any lane with a narrower leg says "short legs can push figures past their posts".

### The picture's labels

With up to 14 people, 12 stretches and 6 changes, and names of up to 50 columns, no text prints over
other text or runs out of its lane or the picture. Larger plans are still drawn, and may be crowded.

- Each lane's heading gives its whole lineup, on as many lines as that takes. The names go from left to
  right as the figures stand, and each reads in its own direction, as Arabic and Hebrew need. The report
  prints names as they were entered, so a terminal may reorder them.
- Each stretch is named above a bracket that runs from its start to its end.
- Each figure carries its name, raised on a pole if it would be in the way in a queue. A name of more
  than about 12 letters becomes a tag, such as #3, and the key at the top says who that is.
- A lane with stations has their places in its heading, and a post at each.
- Each change is a dashed line across every chart, with its number at the right. The key says who
  changed, when, and to what speeds.

Fonts differ between viewers, so all text gets its room by one rule. A column is 1.1 times as wide as
the font's size, or 0.75 for a digit, a space, one of `.,:'-/()` or a letter from a to z other than m
and w. A Chinese character or an emoji is two columns.

### Slow plans

A large crew, a long time on a short route, or dozens of stretches can take a minute or more, and no plan
is refused for that. These were measured on four cores:

| Plan | Takes |
|-|-|
| 100 people on 100 m for 1 h | 20 s, and the picture is 190 MB |
| 6 people on 1 m for 24 h, with handovers of 0 s | 3 min |
| 6 people on 200 m for 24 h, with 36 stretches | 2 min |

## How sure it is

The proofs start from the plan as it was read, and stop at the results that the report and the picture
are made from. They don't say that the program finishes, or that anyone walks as fast as they could.

### What's proved

The program works a run out in steps, each of one or more milliseconds. These rules are proved of every run:
- Nobody passes anybody or leaves the route.
- Nobody holds more than one bucket.
- Buckets filled equal buckets emptied plus those being carried.
- A bucket counts as filled only when the first person finishes filling it at the source, and as
  delivered only when the last finishes pouring it at the far end. In between, it only changes hands
  when two neighbors at the same spot finish a handover. None of those jobs ends before its time.
- Carriers only go forward and the empty-handed only go back, never faster than the speeds that they
  have at that moment. Someone who is filling, handing over or pouring stands still.
- Nobody gets the speeds of a `change:` line before its time.
- With stations, nobody leaves their own leg, and every handover is exactly at that pair's station.
- Each handover is recorded once, with its giver and place and the time that its step ended. So is each
  pour, with its time.
- Time only counts as held up in a step that ends with two neighbors at the same spot, or with someone
  at a station.

These are proved of the comparison:
- Every lineup is the whole crew, once each. The order that you entered and your own lineups are among
  those tried.
- Every lineup starts with empty hands at the places in the `start:` line, or at the source if there's no
  such line. With stations, someone whose place is outside their leg starts at its nearer end instead.
- Each lineup's counts are those of its own run, from the start, on the plan's route and for the plan's
  whole time.
- No lineup that was tried delivered more than the recommended one. Of those that delivered as many,
  one that's judged to have settled in the last period is preferred, then one that was too few to tell
  there but had settled in its latest period that could be judged, and then the one held up least.
- Each `stations:` line is reported with the counts of a run with those stations, for the same time and
  changes. No lineup that was tried with them delivers more, including a large crew's matched one. Of
  equals, it's the one that ranks highest without stations, so the matched one has to beat them all.
- The periods cover the whole run, and are cut at every change and nowhere else.
- Each period's deliveries are the pours that ended after its start and by its end, and they add up to
  the run's.
- The sorts for slowest first and most burdened first are in order, and equally burdened people stay
  slowest first.

With more than six people, an order that wasn't tried may deliver more, especially with stations.

One thing is proved of the picture. Each figure's label is given a height at which it's clear of the
other labels and their poles, when the whole crew stands in one queue. Measuring the labels, drawing them
at those heights and keeping the figures apart are only tested.

### What's only tested

**The plan and the report**
- Tests check that a plan is read as it was written, and compare whole reports with saved ones.

**How people move**
- Runs are compared with a separate model that takes one millisecond at a time, with and without changes,
  stations and starting places. That checks that people keep up their full speed, slow down on a slow
  stretch and start and end each job on time, and how long they're held up.
- Handover points are compared with those that theory predicts.
- Tests check that a run is exactly the same up to a change as it would be without it.

**Which lineups are tried**
- Tests check that the named lineups are tried, along with every order or the swaps, and that each gets
  the right name. They also check the formula for how burdened someone is, which the proof takes from the
  code.
- The lineup that's matched to a set of stations is compared with a separate model's.

**How lineups are judged**
- Tests check the judging of what has settled, and the periods' hourly rates.
- The ranking of ties below the recommended lineup is compared with a separate model's, and tests check
  that the first tried wins a full tie.
- Tests check that a `stations:` line leaves the rest of the report alone.

**Whether the picture shows the run**
- For generated plans, each mark and chart dot is compared with the run's handovers, by place, time and
  color.
- A script plays the saved file for one plan, and checks its figures, buckets, counters, marks, axes and
  captions against each other and against the printed report.
- Tests check that the figures set off from their starting places, and for generated legs, that they stay
  between their posts when there's room.

**Whether the picture can be read**
- For generated plans and for the largest within the limits, every text is read back from the SVG, measured
  by the rule above and followed through the whole loop. So is each stretch's bracket, each post and each
  change's line. Headings are compared with their lineups, and tags and changes with the key.
- Tests check that the picture lists the starting places, and explains queues and short legs.
- A script opens pictures in Chromium, with names that mix both directions, digits and signs, and reads
  every text from left to right. It's the only test that uses a browser, and is skipped if Chromium isn't
  installed.

### What's checked as the program runs

The ranges of the plan's numbers are checked on every run, and so are any arithmetic and indexes that the
compiler couldn't prove safe.

## Change the program

NOTES.md has the rules that must always hold, and the smaller ones that this page leaves out. Check a change
with `stet prove --thorough`, and then `stet test --thorough --scripts`.

| To change | Start in src/ with |
|-|-|
| How a plan is read | plan_file.stet |
| How people move | chain.stet, whose claims are spelled out in rules.stet |
| Which lineups are tried, and how they're ranked | lineups.stet and contest.stet |
| What a period is, or what has settled | periods.stet and settling.stet |
| The report | report.stet |
| The picture | picture.stet, which stacks header.stet and lane.stet |
| Where a figure stands | placement.stet |

Each plan in test/plans/ is tested against the report beside it. Tests read a picture back through
src/viewer.tests. That reader, the spec functions and the tests' slow models are kept apart from the code
that they check, however alike they look, so that one slip can't change both.
