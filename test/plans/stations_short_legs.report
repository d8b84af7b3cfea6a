6 people on 100 m for 20 min. Tried 720 lineups (every order).
Each lineup is listed from the source to the far end.

Lineup                         Delivered  Held up  Handover points
Ana, Ben, Cleo, Dev, Eli, Fay         30       0%  still moving     slowest first, most burdened first, as entered
Fay, Eli, Dev, Cleo, Ben, Ana         30       0%  still moving     fastest first

Recommended: Ana, Ben, Cleo, Dev, Eli, Fay
36 filled = 30 emptied + 6 being carried
719 other lineups delivered as many.

Ana to Ben   still moving between 0.6 m and 99.4 m
Ben to Cleo  still moving between 0.6 m and 99.4 m
Cleo to Dev  still moving between 0.6 m and 99.4 m
Dev to Eli   still moving between 0.6 m and 99.4 m
Eli to Fay   still moving between 0.6 m and 99.4 m

Stations at 50 m, 51 m, 52 m, 53 m, 57 m
Best with these: Ana, Ben, Cleo, Dev, Eli, Fay
15 filled = 13 emptied + 2 being carried
Held up 57%. Delivered 17 fewer than without stations.

Saved the picture as bucket-chain.svg
