2 people on 10 m for 30 s. Tried 2 lineups (every order).
Each lineup is listed from the source to the far end.
Starting places: 10 m, 10 m

Lineup    Delivered  Held up  Handover points
Ben, Ana          2       2%  too few to tell  fastest first
Ana, Ben          2      18%  too few to tell  slowest first, most burdened first, as entered

Recommended: Ben, Ana
4 filled = 2 emptied + 2 being carried
1 other lineup delivered as many.

Ben to Ana  too few handovers to tell

Saved the picture as bucket-chain.svg
