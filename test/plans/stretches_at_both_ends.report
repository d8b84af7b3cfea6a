3 people on 50 m for 10 min. Tried 6 lineups (every order).
Each lineup is listed from the source to the far end.

Lineup          Delivered  Held up  Handover points
Ben, Ana, Cleo         18       0%  settled by 7:35  slowest first, most burdened first
Ana, Ben, Cleo         18       3%  still moving     as entered
Cleo, Ana, Ben         12      41%  still moving     fastest first

Recommended: Ben, Ana, Cleo
20 filled = 18 emptied + 2 being carried
2 other lineups delivered as many.

Ben to Ana   settled at 9.0 m by 6:44
Ana to Cleo  settled at 28.5 m by 7:35

Saved the picture as bucket-chain.svg
