3 people on 20 m for 30 min. Tried 6 lineups (every order).
Each lineup is listed from the source to the far end.

Lineup          Delivered  Held up  Handover points
Cleo, Ben, Ana         96       1%  settled by 23:09
Ben, Cleo, Ana         96       1%  still moving
Cleo, Ana, Ben         91       8%  settled by 23:12  fastest first
Ana, Cleo, Ben         89       8%  still moving
Ben, Ana, Cleo         79      30%  still moving      slowest first, most burdened first
Ana, Ben, Cleo         76      31%  still moving      as entered

Recommended: Cleo, Ben, Ana
98 filled = 96 emptied + 2 being carried
1 other lineup delivered as many.

From 0:00: 18 delivered, 216 an hour
Cleo to Ben  still moving between 5.6 m and 12.1 m
Ben to Ana   still moving between 9.2 m and 15.8 m

From 5:00: 49 delivered, 196 an hour
Cleo changes to loaded 0.4 m/s, empty 1.1 m/s
Ben changes to loaded 0.9 m/s, empty 1.5 m/s
Cleo to Ben  settled at 4.5 m by 8:27
Ben to Ana   settled at 10.8 m by 8:01

From 20:00: 29 delivered, 174 an hour
Ana changes to loaded 0.7 m/s, empty 1.4 m/s
Cleo to Ben  settled at 5.1 m by 23:09
Ben to Ana   settled at 11.8 m by 21:38

Saved the picture as bucket-chain.svg
