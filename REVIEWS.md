# Reviews

## 2027-01-08, after the `start:` line
Two bugs, both in the picture. No wrong count, wrong recommendation, panic or lost file was found.

### What was tried
- About 5,400 generated plans, with stretches, changes, stations, starting places and many ties, against
  a tick-by-tick model written for this review. Counts, time held up, ranking, verdicts, periods, the
  best lineup with stations, and the marks in the recommended and stations lanes all agreed. So did the
  21 given cases.
- About 20,000 more runs of that model, looking for a point that's called settled and moves afterward.
- Numbers at their limits, and names with markup, emoji, invisible characters and other scripts. Plans
  that are empty, doubled, cut short, in another encoding or with other line endings.
- Saving through links, onto the plan, into pipes and to a full disk, and piping the program into itself.
- 1,000 people for 1 s, 300 for 10 min, 500 stretches, 50 `stations:` lines and a whole day shown. The
  slowest was README.md's own 100 people on 100 m, at the 20 s that it gives.
- Four pictures in Chromium, each paused at one moment.

### Bugs
**1. A heading shows the wrong order when neighbors have Arabic or Hebrew names.**

```text
route: 30 m
time: 10 min
handover: 1 s
person: Ana, loaded 0.5 m/s, empty 1.5 m/s
person: علي, loaded 0.8 m/s, empty 1.5 m/s
person: عمر, loaded 1.1 m/s, empty 1.5 m/s
person: Dev, loaded 1.6 m/s, empty 1.5 m/s
lineup: Ana, عمر, علي, Dev
```

The second person is Ali and the third is Omar. They're spelled in Latin letters below, so that your
viewer can't reorder them.
- Right: the recommended lane's heading reads Ana, Ali, Omar, Dev from the tap's side, as its figures
  stand. NOTES.md says that a heading gives everyone "in order", and that order is the trainer's answer.
- Seen, in Chromium: from left to right it reads Ana, Omar, Ali, Dev, which is another lineup, and one
  that doesn't settle in this run. That lineup's lane, marked "still moving", reads Ana, Ali, Omar, Dev.
  Two Hebrew names swap too. The file's text is in the right order, so it only shows in a viewer.

**2. Someone whose leg has room is drawn past their post, if the legs before it are short.** This is minor.

```text
route: 100 m
time: 20 min
handover: 1 s
slow: ladder, 0 m to 3 m, 10%
person: Ana, loaded 1 m/s, empty 1.5 m/s
person: Ben, loaded 1 m/s, empty 1.5 m/s
person: Cleo, loaded 1 m/s, empty 1.5 m/s
person: Dev, loaded 1 m/s, empty 1.5 m/s
stations: 1 m, 2 m, 6 m
```

- Right: Cleo is drawn between her posts, at x = 135.2 and 165.6. NOTES.md says that someone at a station
  "is drawn on their own side of its post, if their leg has room". Hers is 30 px, and a figure needs 26.
- Seen: she's at x = 172, in Dev's leg, for the whole loop, and never moves from there.

### For the owner to decide
Each of these follows README.md and NOTES.md, but could mislead a class.
- **With more than six people, stations can look worse than they are.** Take 70 m for 1 h, with handovers
  of 1 s, `slow: stairs, 20 m to 30 m, 40%` and `stations: even`. P1 to P7 carry at 0.5, 0.6, 0.8, 1, 1.2,
  1.4 and 1.6 m/s, and all walk back at 1.6 m/s. "Best with these" delivers 92. Adding
  `lineup: P1, P2, P7, P3, P4, P5, P6`, with the fastest on the stairs, gives 106. The report's first line
  says "not every order", but the lane says "the best lineup for these stations". Should more orders be
  tried with stations, or should it say "of those tried"?
- **Runs with stations don't always begin at the `start:` places,** though the ticket asks for that. This
  is NOTES.md's open question. Run examples/stairs.txt for 2 min with `stations: 4.9 m, 12.2 m, 17.8 m` and
  everyone starting at 30 m. The first person is 4.9 m from the source with stations, and 30 m without.
  Stations then deliver "as many", where from 0 m they deliver "2 fewer". The report says that places
  were moved.
- **A short run can call a point settled while it's swinging ever wider.** Take 100 m for 7 min, with
  handovers of 1 s, `fill: 2 s` and `start: 0 m, 100 m`. Ana has 1.6 m/s loaded and 1.2 m/s empty, and Ben
  0.9 and 1.1. Fastest first is "settled by 0:39", but over 20 min it's "still moving". It's rare: in 2 of
  about 4,400 generated plans that were called settled, a point soon moved by over a tenth of the route.
- **A chart runs a little ahead of its clock.** With 40 min shown, the first handovers' dots are there at
  0:00. Beside a scattered crew they can pass for marks of starting places, which the ticket rules out.

## 2027-01-08, a second look at the same code
No new bug was found. The code hasn't changed, so the two bugs above are still open.

### What was tried
- 16 pictures in Chromium, each at 40 moments over three loops, with the text measured by the browser. One
  had 14 people, 12 stretches, 6 changes and names of 50 wide letters. No text overlapped or left its lane,
  and the counters always added up and matched the buckets in hand. They also did with a whole day shown,
  at `--speed` 1 and 10000. With its animation removed, each of the 16 showed the end of its run.
- The figures of 52 plans, every 50 ms for their first minutes, against a tick-by-tick model, in the lanes
  without stations.
- 1,200 generated plans, each rewritten in four ways that shouldn't matter: its lines reversed, a stretch
  cut in two and overlaid with milder ones, a `start:` of all 0 m, and a change to the same speeds. No
  lineup's deliveries or time held up moved.
- 1,500 plans of two to four people, with and without a `start:` line. In the 674 where the same lineup was
  recommended and settled both times, its points agreed within 0.4 m, on routes of up to 100 m.
- Options at and past their limits, numbers such as `1,000 m`, `30,5 m` and `1 h 30 min`, which are refused,
  and names that differ only by an accent or that read like a heading.
- Saving onto a hard link to the plan, onto a plan read from standard input, from two runs at once, and
  while being killed. The plan survived, and so did the old picture after a kill, though a hidden
  `.saving~` file was left beside it.

### For the owner to decide
The first two use this crew: 30 m for 1 h, with handovers of 1 s. P1 to P12 carry at 0.6, 0.65 and so on up
to 1.15 m/s, and all walk back at 1.5 m/s. They're entered with the odd numbers first.

- **A queue is drawn far from where it is.** NOTES.md says that queuing figures stand "a little away from
  their true spot", but twelve of them cover over a third of the route. At 2:43 in the fastest-first lane,
  everyone is at 30 m. P12 is seen handing a bucket to P11 at about 19 m, and its mark lands at 30 m. With
  a `start:` line that puts all twelve at 30 m, the first figure sets off from 18.7 m. A class could take
  a bunch for a crew that has spread out. Should the picture show a queue's true spot, or say that it's
  drawn wider than it is?
- **The default picture plays jerkily with only a dozen people.** README.md advises lowering `--show` "with
  dozens of people", for the file's size. This crew's picture is 9 MB, and played at 6 frames a second,
  against 60 for examples/stairs.txt. With `--show 10` it played at 28. An hour of 24 people on 50 m played
  at 2, and one of 100 people on 100 m took 100 s to open, and then 3 s a frame. That's headless Chromium on
  four cores, so a desktop may do better. Should the default show less of a busy run?
- **A late change can take the recommendation from a lineup that settles,** when lineups tie. Take 30 m for
  10 min, with handovers of 0 s, `fill: 5 s` and `slow: s, 2 m to 8 m, 50%`. A has 1.4 m/s loaded and 2 m/s
  empty, B 0.5 and 1.1, and C 1.1 and 1.1. The order B, A, C is recommended, "settled by 5:21". Now add
  `change: 9 min, A, loaded 1.4 m/s, empty 2 m/s`, which alters no speed. Every row becomes "too few to
  tell", and B, C, A is recommended, though it was "still moving". Both deliver 27, and this follows
  NOTES.md. Such a change moved the recommendation in 37 of the 1,200 plans. When the last period is too
  short to judge, should the one before it break the tie?
