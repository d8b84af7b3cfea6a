# Reviews

## 2027-01-08, after the `start:` line
Two bugs, both in the picture. No wrong count, wrong recommendation, panic or lost file was found.

### What was tried
- About 5,400 generated plans, with stretches, changes, stations, starting places and many ties, against
  a tick-by-tick model written for this review. Counts, time held up, ranking, verdicts, periods, the
  best lineup with stations, and the marks in the recommended and stations lanes all agreed. So did the
  21 given cases.
- About 20,000 more runs of that model, looking for a point that's called settled and moves afterward.
- Numbers at their limits, and names with markup, emoji, invisible characters and other scripts. Plans
  that are empty, doubled, cut short, in another encoding or with other line endings.
- Saving through links, onto the plan, into pipes and to a full disk, and piping the program into itself.
- 1,000 people for 1 s, 300 for 10 min, 500 stretches, 50 `stations:` lines and a whole day shown. The
  slowest was README.md's own 100 people on 100 m, at the 20 s that it gives.
- Four pictures in Chromium, each paused at one moment.

### Bugs
**1. A heading shows the wrong order when neighbors have Arabic or Hebrew names.**

```text
route: 30 m
time: 10 min
handover: 1 s
person: Ana, loaded 0.5 m/s, empty 1.5 m/s
person: علي, loaded 0.8 m/s, empty 1.5 m/s
person: عمر, loaded 1.1 m/s, empty 1.5 m/s
person: Dev, loaded 1.6 m/s, empty 1.5 m/s
lineup: Ana, عمر, علي, Dev
```

The second person is Ali and the third is Omar. They're spelled in Latin letters below, so that your
viewer can't reorder them.
- Right: the recommended lane's heading reads Ana, Ali, Omar, Dev from the tap's side, as its figures
  stand. NOTES.md says that a heading gives everyone "in order", and that order is the trainer's answer.
- Seen, in Chromium: from left to right it reads Ana, Omar, Ali, Dev, which is another lineup, and one
  that doesn't settle in this run. That lineup's lane, marked "still moving", reads Ana, Ali, Omar, Dev.
  Two Hebrew names swap too. The file's text is in the right order, so it only shows in a viewer.

**2. Someone whose leg has room is drawn past their post, if the legs before it are short.** This is minor.

```text
route: 100 m
time: 20 min
handover: 1 s
slow: ladder, 0 m to 3 m, 10%
person: Ana, loaded 1 m/s, empty 1.5 m/s
person: Ben, loaded 1 m/s, empty 1.5 m/s
person: Cleo, loaded 1 m/s, empty 1.5 m/s
person: Dev, loaded 1 m/s, empty 1.5 m/s
stations: 1 m, 2 m, 6 m
```

- Right: Cleo is drawn between her posts, at x = 135.2 and 165.6. NOTES.md says that someone at a station
  "is drawn on their own side of its post, if their leg has room". Hers is 30 px, and a figure needs 26.
- Seen: she's at x = 172, in Dev's leg, for the whole loop, and never moves from there.

### For the owner to decide
Each of these follows README.md and NOTES.md, but could mislead a class.
- **With more than six people, stations can look worse than they are.** Take 70 m for 1 h, with handovers
  of 1 s, `slow: stairs, 20 m to 30 m, 40%` and `stations: even`. P1 to P7 carry at 0.5, 0.6, 0.8, 1, 1.2,
  1.4 and 1.6 m/s, and all walk back at 1.6 m/s. "Best with these" delivers 92. Adding
  `lineup: P1, P2, P7, P3, P4, P5, P6`, with the fastest on the stairs, gives 106. The report's first line
  says "not every order", but the lane says "the best lineup for these stations". Should more orders be
  tried with stations, or should it say "of those tried"?
- **Runs with stations don't always begin at the `start:` places,** though the ticket asks for that. This
  is NOTES.md's open question. Run examples/stairs.txt for 2 min with `stations: 4.9 m, 12.2 m, 17.8 m` and
  everyone starting at 30 m. The first person is 4.9 m from the source with stations, and 30 m without.
  Stations then deliver "as many", where from 0 m they deliver "2 fewer". The report says that places
  were moved.
- **A short run can call a point settled while it's swinging ever wider.** Take 100 m for 7 min, with
  handovers of 1 s, `fill: 2 s` and `start: 0 m, 100 m`. Ana has 1.6 m/s loaded and 1.2 m/s empty, and Ben
  0.9 and 1.1. Fastest first is "settled by 0:39", but over 20 min it's "still moving". It's rare: in 2 of
  about 4,400 generated plans that were called settled, a point soon moved by over a tenth of the route.
- **A chart runs a little ahead of its clock.** With 40 min shown, the first handovers' dots are there at
  0:00. Beside a scattered crew they can pass for marks of starting places, which the ticket rules out.
