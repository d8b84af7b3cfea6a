3 people on 30 m for 10 min. Tried 6 lineups (every order).
Each lineup is listed from the source to the far end.

Lineup   Delivered  Held up  Handover points
B, A, C         27       2%  too few to tell  most burdened first
B, C, A         27       1%  too few to tell  slowest first
C, B, A         26       3%  too few to tell
A, B, C         25       3%  too few to tell  as entered
A, C, B         18      31%  too few to tell  fastest first
C, A, B         15      51%  too few to tell

Recommended: B, A, C
28 filled = 27 emptied + 1 being carried
1 other lineup delivered as many.

From 0:00: 24 delivered, 160 an hour
B to A  settled at 3.9 m by 4:24
A to C  settled at 17.9 m by 5:21

From 9:00: 2 delivered, 144 an hour
C changes to loaded 1.1 m/s, empty 1.1 m/s
A changes to loaded 1.4 m/s, empty 2 m/s
B to A  too few handovers to tell
A to C  too few handovers to tell

From 9:50: 1 delivered, 360 an hour
B changes to loaded 0.5 m/s, empty 1.1 m/s
B to A  too few handovers to tell
A to C  too few handovers to tell

Stations at 10 m, 20 m
Best with these: A, B, C
21 filled = 20 emptied + 1 being carried
Held up 20%. Delivered 7 fewer than without stations.
From 0:00: 17 delivered, 113 an hour
From 9:00: 2 delivered, 144 an hour
From 9:50: 1 delivered, 360 an hour

Saved the picture as bucket-chain.svg
