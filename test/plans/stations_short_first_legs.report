4 people on 100 m for 20 min. Tried 24 lineups (every order).
Each lineup is listed from the source to the far end.

Lineup               Delivered  Held up  Handover points
Ana, Ben, Cleo, Dev         20       0%  still moving     slowest first, most burdened first, as entered
Dev, Cleo, Ben, Ana         20       0%  still moving     fastest first

Recommended: Ana, Ben, Cleo, Dev
24 filled = 20 emptied + 4 being carried
23 other lineups delivered as many.

Ana to Ben   still moving between 0.1 m and 99.4 m
Ben to Cleo  still moving between 0.1 m and 99.4 m
Cleo to Dev  still moving between 0.1 m and 99.4 m

Stations at 1 m, 2 m, 6 m
Best with these: Ana, Ben, Cleo, Dev
11 filled = 7 emptied + 4 being carried
Held up 64%. Delivered 13 fewer than without stations.

Saved the picture as bucket-chain.svg
