4 people on 30 m for 40 min. Tried 24 lineups (every order).
Each lineup is listed from the source to the far end.

Lineup               Delivered  Held up  Handover points
Ben, Dev, Ana, Cleo        139       0%  settled by 23:49  slowest first, most burdened first
Ana, Ben, Cleo, Dev        114      20%  still moving      as entered
Cleo, Ana, Dev, Ben        106      30%  still moving      fastest first

Recommended: Ben, Dev, Ana, Cleo
141 filled = 139 emptied + 2 being carried

From 0:00: 72 delivered, 216 an hour
Ben to Dev   settled at 4.9 m by 5:35
Dev to Ana   settled at 12.2 m by 5:12
Ana to Cleo  settled at 17.9 m by 6:11

From 20:00: 67 delivered, 201 an hour
Dev changes to loaded 0.4 m/s, empty 1 m/s
Ben to Dev   settled at 5.4 m by 22:32
Dev to Ana   settled at 10.0 m by 22:45
Ana to Cleo  settled at 16.5 m by 23:49

Stations at 7.5 m, 15 m, 22.5 m
Best with these: Dev, Ana, Cleo, Ben
94 filled = 92 emptied + 2 being carried
Held up 27%. Delivered 47 fewer than without stations.
From 0:00: 50 delivered, 150 an hour
From 20:00: 42 delivered, 126 an hour

Stations at 4.9 m, 12.2 m, 17.8 m
Best with these: Ben, Dev, Ana, Cleo
115 filled = 113 emptied + 2 being carried
Held up 16%. Delivered 26 fewer than without stations.
From 0:00: 70 delivered, 210 an hour
From 20:00: 43 delivered, 129 an hour

Saved the picture as bucket-chain.svg
