4 people on 30 m for 10 min. Tried 24 lineups (every order).
Each lineup is listed from the source to the far end.

Lineup              Delivered  Held up  Handover points
Ana, علي, عمر, Dev         41       0%  settled by 4:33  slowest first, most burdened first, as entered
Ana, عمر, علي, Dev         41       1%  still moving     your lineup
Dev, عمر, علي, Ana         28      50%  still moving     fastest first

Recommended: Ana, علي, عمر, Dev
43 filled = 41 emptied + 2 being carried
4 other lineups delivered as many.

Ana to علي  settled at 5.1 m by 3:54
علي to عمر  settled at 11.6 m by 4:33
عمر to Dev  settled at 19.5 m by 4:12

Saved the picture as bucket-chain.svg
