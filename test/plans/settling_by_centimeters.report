3 people on 3 m for 1 min. Tried 6 lineups (every order).
Each lineup is listed from the source to the far end.

Lineup          Delivered  Held up  Handover points
Ana, Ben, Cleo         21       2%  still moving     slowest first, most burdened first, as entered
Cleo, Ben, Ana         19       8%  still moving     fastest first

Recommended: Ana, Ben, Cleo
23 filled = 21 emptied + 2 being carried
1 other lineup delivered as many.

Ana to Ben   settled at 1.0 m by 0:48
Ben to Cleo  still moving between 1.46 m and 1.51 m

Saved the picture as bucket-chain.svg
