2 people on 100 m for 7 min. Tried 2 lineups (every order).
Each lineup is listed from the source to the far end.
Starting places: 0 m, 100 m

Lineup    Delivered  Held up  Handover points
Ben, Ana          4       0%  settled by 0:49  slowest first, most burdened first
Ana, Ben          4       0%  settled by 0:39  fastest first, as entered

Recommended: Ben, Ana
5 filled = 4 emptied + 1 being carried
1 other lineup delivered as many.

Ben to Ana  settled at 41.5 m by 0:49

Saved the picture as bucket-chain.svg
