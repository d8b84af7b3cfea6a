3 people on 20 m for 10 min. Tried 6 lineups (every order).
Each lineup is listed from the source to the far end.
Starting places: 0 m, 0 m, 0 m

Lineup          Delivered  Held up  Handover points
Ben, Ana, Cleo         45       0%  settled by 3:08  slowest first, most burdened first
Ana, Ben, Cleo         45       1%  still moving     as entered
Cleo, Ana, Ben         33      36%  still moving     fastest first

Recommended: Ben, Ana, Cleo
47 filled = 45 emptied + 2 being carried
2 other lineups delivered as many.

Ben to Ana   settled at 3.6 m by 2:47
Ana to Cleo  settled at 10.8 m by 3:08

Saved the picture as bucket-chain.svg
