4 people on 30 m for 20 min. Tried 24 lineups (every order).
Each lineup is listed from the source to the far end.
Starting places: 0 m, 10 m, 20 m, 30 m

Lineup               Delivered  Held up  Handover points
Ben, Dev, Ana, Cleo         72       0%  settled by 6:03  slowest first, most burdened first
Ana, Ben, Cleo, Dev         61      20%  still moving     as entered
Cleo, Ana, Dev, Ben         52      38%  still moving     fastest first

Recommended: Ben, Dev, Ana, Cleo
74 filled = 72 emptied + 2 being carried
3 other lineups delivered as many.

Ben to Dev   settled at 4.9 m by 5:27
Dev to Ana   settled at 12.2 m by 4:48
Ana to Cleo  settled at 17.9 m by 6:03

Saved the picture as bucket-chain.svg
