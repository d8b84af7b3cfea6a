3 people on 20 m for 6 min. Tried 6 lineups (every order).
Each lineup is listed from the source to the far end.
Starting places: 4.5 m, 9.125 m, 19 m

Lineup          Delivered  Held up  Handover points
Ben, Ana, Cleo         25       0%  still moving     slowest first, most burdened first
Ben, Cleo, Ana         25       0%  still moving
Ana, Ben, Cleo         25       1%  still moving     as entered
Cleo, Ben, Ana         22       5%  still moving
Cleo, Ana, Ben         19      25%  still moving     fastest first
Ana, Cleo, Ben         18      36%  still moving

Recommended: Ben, Ana, Cleo
27 filled = 25 emptied + 2 being carried
2 other lineups delivered as many.

From 0:00: 13 delivered, 260 an hour
Ben to Ana   still moving between 3.1 m and 3.8 m
Ana to Cleo  still moving between 10.4 m and 11.3 m

From 3:00: 12 delivered, 240 an hour
Ana changes to loaded 0.6 m/s, empty 1 m/s
Ben to Ana   settled at 4.2 m by 4:51
Ana to Cleo  still moving between 8.9 m and 9.3 m

Stations at 6.666 m, 13.333 m
Best with these: Ben, Ana, Cleo
17 filled = 16 emptied + 1 being carried
Held up 28%. Delivered 9 fewer than without stations.
From 0:00: 7 delivered, 140 an hour
From 3:00: 9 delivered, 180 an hour

Stations at 5 m, 11 m
Best with these: Ben, Ana, Cleo
21 filled = 19 emptied + 2 being carried
Held up 17%. Delivered 6 fewer than without stations.
From 0:00: 9 delivered, 180 an hour
From 3:00: 10 delivered, 200 an hour

Saved the picture as bucket-chain.svg
