4 people on 30 m for 10 min. Tried 24 lineups (every order).
Each lineup is listed from the source to the far end.

Lineup               Delivered  Held up  Handover points
Ben, Dev, Ana, Cleo         36       1%  settled by 6:11  slowest first, most burdened first
Ana, Ben, Cleo, Dev         30      22%  still moving     as entered
Cleo, Ana, Dev, Ben         24      42%  still moving     fastest first

Recommended: Ben, Dev, Ana, Cleo
38 filled = 36 emptied + 2 being carried
3 other lineups delivered as many.

Ben to Dev   settled at 4.9 m by 5:35
Dev to Ana   settled at 12.2 m by 5:12
Ana to Cleo  settled at 17.8 m by 6:11

Saved the picture as bucket-chain.svg
