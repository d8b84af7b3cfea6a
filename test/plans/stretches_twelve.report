3 people on 60 m for 30 min. Tried 6 lineups (every order).
Each lineup is listed from the source to the far end.

Lineup          Delivered  Held up  Handover points
Ben, Ana, Cleo         37       0%  settled by 11:00  slowest first, most burdened first
Ana, Ben, Cleo         36       2%  still moving      as entered
Cleo, Ana, Ben         24      42%  still moving      fastest first

Recommended: Ben, Ana, Cleo
39 filled = 37 emptied + 2 being carried
1 other lineup delivered as many.

Ben to Ana   settled at 16.4 m by 11:00
Ana to Cleo  settled at 34.6 m by 9:51

Saved the picture as bucket-chain.svg
