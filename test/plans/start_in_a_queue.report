12 people on 30 m for 10 min. Tried 14 lineups (not every order).
Each lineup is listed from the source to the far end.
Starting places: 30 m, 30 m, 30 m, 30 m, 30 m, 30 m, 30 m, 30 m, 30 m, 30 m, 30 m, 30 m

Lineup                                             Delivered  Held up  Handover points
P1, P2, P3, P4, P5, P6, P7, P8, P9, P10, P11, P12         88       1%  still moving     slowest first, most burdened first
P1, P3, P5, P7, P9, P11, P2, P4, P6, P8, P10, P12         86       4%  still moving     as entered
P12, P11, P10, P9, P8, P7, P6, P5, P4, P3, P2, P1         72      35%  still moving     fastest first

Recommended: P1, P2, P3, P4, P5, P6, P7, P8, P9, P10, P11, P12
95 filled = 88 emptied + 7 being carried
11 other lineups delivered as many.

P1 to P2    still moving between 2.0 m and 3.4 m
P2 to P3    still moving between 3.8 m and 5.8 m
P3 to P4    still moving between 5.6 m and 7.9 m
P4 to P5    still moving between 7.6 m and 9.8 m
P5 to P6    still moving between 9.7 m and 12.1 m
P6 to P7    still moving between 12.0 m and 14.4 m
P7 to P8    still moving between 14.3 m and 16.8 m
P8 to P9    still moving between 16.8 m and 19.3 m
P9 to P10   still moving between 19.3 m and 21.7 m
P10 to P11  still moving between 22.0 m and 24.2 m
P11 to P12  still moving between 24.8 m and 26.8 m

Saved the picture as bucket-chain.svg
