7 people on 56 m for 30 min. Tried 10 lineups (not every order).
Each lineup is listed from the source to the far end.
Starting places: 0 m, 0 m, 20 m, 20 m, 30 m, 56 m, 56 m

Lineup                              Delivered  Held up  Handover points
Ben, Fay, Dev, Ana, Cleo, Gus, Eli         93       0%  settled by 13:05
Ben, Fay, Dev, Ana, Gus, Cleo, Eli         93       0%  settled by 14:02  slowest first
Ben, Fay, Dev, Gus, Cleo, Ana, Eli         93       0%  settled by 10:35  most burdened first
Ana, Ben, Cleo, Dev, Eli, Fay, Gus         91       2%  still moving      as entered
Eli, Cleo, Gus, Ana, Dev, Fay, Ben         52      72%  still moving      fastest first

Recommended: Ben, Fay, Dev, Ana, Cleo, Gus, Eli
97 filled = 93 emptied + 4 being carried
7 other lineups delivered as many.

Ben to Fay   settled at 5.8 m by 10:46
Fay to Dev   settled at 13.7 m by 12:53
Dev to Ana   settled at 19.0 m by 9:54
Ana to Cleo  settled at 23.1 m by 11:57
Cleo to Gus  settled at 32.9 m by 13:05
Gus to Eli   settled at 46.3 m by 11:03

Stations at 8 m, 16 m, 24 m, 32 m, 40 m, 48 m
Starting places, moved into each person's leg: 0 m, 8 m, 20 m, 24 m, 32 m, 48 m, 56 m
Best of those tried: Ana, Ben, Cleo, Dev, Eli, Fay, Gus
73 filled = 69 emptied + 4 being carried
Held up 24%. Delivered 24 fewer than without stations.

Stations at 3 m, 7 m, 12 m, 16 m, 24 m, 40 m
Starting places, moved into each person's leg: 0 m, 3 m, 12 m, 16 m, 24 m, 40 m, 56 m
Best of those tried: Ben, Fay, Dev, Eli, Gus, Cleo, Ana
65 filled = 60 emptied + 5 being carried
Held up 40%. Delivered 33 fewer than without stations.

Stations at 2 m, 4 m, 6 m, 8 m, 10 m, 12 m
Starting places, moved into each person's leg: 0 m, 2 m, 6 m, 8 m, 10 m, 12 m, 56 m
Best of those tried: Ben, Fay, Dev, Ana, Gus, Eli, Cleo
31 filled = 25 emptied + 6 being carried
Held up 78%. Delivered 68 fewer than without stations.

Saved the picture as bucket-chain.svg
