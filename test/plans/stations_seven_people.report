7 people on 70 m for 1 h. Tried 8 lineups (not every order).
Each lineup is listed from the source to the far end.

Lineup                      Delivered  Held up  Handover points
P1, P2, P3, P4, P5, P6, P7        163       0%  settled by 15:58  slowest first, most burdened first, as entered
P7, P6, P5, P4, P3, P2, P1        105      61%  still moving      fastest first

Recommended: P1, P2, P3, P4, P5, P6, P7
168 filled = 163 emptied + 5 being carried
6 other lineups delivered as many.

P1 to P2  settled at 8.0 m by 14:29
P2 to P3  settled at 16.7 m by 14:23
P3 to P4  settled at 22.9 m by 12:47
P4 to P5  settled at 27.9 m by 13:00
P5 to P6  settled at 38.3 m by 13:57
P6 to P7  settled at 53.2 m by 15:58

Stations at 10 m, 20 m, 30 m, 40 m, 50 m, 60 m
Best of those tried: P1, P2, P7, P3, P4, P5, P6
109 filled = 106 emptied + 3 being carried
Held up 34%. Delivered 57 fewer than without stations.

Saved the picture as bucket-chain.svg
