3 people on 20 m for 5 min. Tried 6 lineups (every order).
Each lineup is listed from the source to the far end.

Lineup          Delivered  Held up  Handover points
Ben, Ana, Cleo         18       3%  still moving
Cleo, Ana, Ben         18       3%  still moving
Ben, Cleo, Ana         18       7%  still moving     most burdened first
Cleo, Ben, Ana         18       8%  still moving     fastest first
Ana, Ben, Cleo         18       9%  still moving     slowest first, as entered
Ana, Cleo, Ben         18      12%  still moving

Recommended: Ben, Ana, Cleo
20 filled = 18 emptied + 2 being carried
5 other lineups delivered as many.

Ben to Ana   still moving between 1.3 m and 10.9 m
Ana to Cleo  still moving between 6.5 m and 14.0 m

Stations at 6.666 m, 13.333 m
Best with these: Ben, Ana, Cleo
15 filled = 13 emptied + 2 being carried
Held up 24%. Delivered 5 fewer than without stations.

Stations at 3 m, 11 m
Best with these: Ana, Ben, Cleo
20 filled = 19 emptied + 1 being carried
Held up 5%. Delivered 1 more than without stations.

Stations at 3.5 m, 11 m
Best with these: Ana, Ben, Cleo
19 filled = 18 emptied + 1 being carried
Held up 9%. Delivered as many as without stations.

Saved the picture as bucket-chain.svg
