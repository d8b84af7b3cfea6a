1 person on 10 m for 90 s. Tried 1 lineup (every order).
Each lineup is listed from the source to the far end.

Lineup  Delivered  Held up  Handover points
Ana             5       0%  no handovers     slowest first, fastest first, most burdened first, as entered

Recommended: Ana
6 filled = 5 emptied + 1 being carried

From 0:00: 2 delivered, 206 an hour

From 0:35: 0 delivered, 0 an hour
Ana changes to loaded 0.5 m/s, empty 1 m/s

From 0:57: 3 delivered, 327 an hour
Ana changes to loaded 2.5 m/s, empty 5 m/s

Saved the picture as bucket-chain.svg
