2 people on 10 m for 2 min. Tried 2 lineups (every order).
Each lineup is listed from the source to the far end.

Lineup    Delivered  Held up  Handover points
Ana, Ben         10       0%  still moving     slowest first, most burdened first, as entered
Ben, Ana         10       0%  still moving     fastest first

Recommended: Ana, Ben
10 filled = 10 emptied + 0 being carried
1 other lineup delivered as many.

Ana to Ben  still moving between 0.0 m and 10.0 m

Stations at 2 m
Best with these: Ana, Ben
8 filled = 6 emptied + 2 being carried
Held up 33%. Delivered 4 fewer than without stations.

Stations at 5 m
Best with these: Ana, Ben
10 filled = 9 emptied + 1 being carried
Held up 3%. Delivered 1 fewer than without stations.

Saved the picture as bucket-chain.svg
