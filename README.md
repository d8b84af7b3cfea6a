# The self-balancing bucket chain

In a bucket chain with no stations, everyone carries forward until relieved, and then walks back to
take the next bucket from the person behind. In the right order, the handover points settle by
themselves. This command tries several lineups for the same time, recommends the one that delivered
most, and saves an animated SVG in which handover marks pile up along the route.

    stet build
    tmp/main examples/stairs.txt

```text
4 people on 30 m for 10 min. Tried 24 lineups (every order).
Each lineup is listed from the source to the far end.

Lineup               Delivered  Held up  Handover points
Ben, Dev, Ana, Cleo         36       1%  settled by 6:11  slowest first, most burdened first
Ana, Ben, Cleo, Dev         30      22%  still moving     as entered
Cleo, Ana, Dev, Ben         24      42%  still moving     fastest first

Recommended: Ben, Dev, Ana, Cleo
38 filled = 36 emptied + 2 being carried
3 other lineups delivered as many.

Ben to Dev   settled at 4.9 m by 5:35
Dev to Ana   settled at 12.2 m by 5:12
Ana to Cleo  settled at 17.8 m by 6:11

Saved the picture as bucket-chain.svg
```

Open bucket-chain.svg in a browser. It has a lane for each row of that table.

| Option | What it does |
|-|-|
| `-o FILE` | Saves the picture there. |
| `--speed N` | Plays N times faster than life. The default is 6. |
| `--show MINUTES` | Draws at most this much of the run. The default is 60. With dozens of people, lower it, or the file runs to tens of megabytes. |
| `--all` | Lists every lineup that was tried. |

It exits with 1 for a mistake in the plan, 2 for a wrong option or a plan that can't be read, and 3 if
it can't write its output.

## The plan

```text
route: 30 m                       # 1 m to 10000 m
time: 10 min                      # how long each lineup works, in s, min or h, up to 24 h
handover: 1 s
fill: 2 s                         # optional
pour: 1.5 s                       # optional
slow: stairs, 12 m to 16 m, 50%   # any number of these, with the share of speed that's kept

person: Ana, loaded 1.1 m/s, empty 1.6 m/s   # 0.01 m/s to 10 m/s
person: Ben, loaded 0.5 m/s, empty 1.3 m/s
lineup: Ana, Ben                  # optional: orders of your own to try, from the source
```

It always tries the order that you entered, your own lineups, slowest first, fastest first, and *most
burdened first*, which starts with whoever loses most time to carrying a bucket. With up to six people
it also tries every other order. With more, it tries each swap of two neighbors in slowest first.

*Held up* is the share of the crew's time that's spent slowed or stopped by a neighbor.

## How sure it is

**Proved,** for every plan and at every step of a run:
- Nobody passes anybody or leaves the route.
- Nobody holds more than one bucket.
- Buckets filled equal buckets emptied plus those being carried.
- Filling happens only at the source, and pouring only at the far end. Someone who is giving a bucket
  stands at the same spot as the next person, who is taking it.
- Every lineup that's put forward is run for the plan's whole time, and none has a higher count of
  deliveries than the recommended one.

**Only tested:**
- That people move at the right speeds and jobs take the right time. Runs are compared with a separate
  model that takes one millisecond at a time, and with the balance points that theory predicts.
- Which lineups are put forward, that each has the whole crew, that its count is the one from its run,
  and how ties are broken.
- Reading the plan, judging what has settled, and the wording of the report.
- The picture. A test plays the saved file, and checks the order of the figures, the buckets and the
  counters in it.

Arithmetic and indexes that the compiler couldn't prove safe are checked as the program runs.
