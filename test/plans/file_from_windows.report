3 people on 40 m for 90 min. Tried 6 lineups (every order).
Each lineup is listed from the source to the far end.

Lineup          Delivered  Held up  Handover points
Ben, Ana, Cleo        139       0%  settled by 1:08:51  slowest first, most burdened first
Ana, Ben, Cleo        138       0%  still moving        as entered
Cleo, Ben, Ana        134       2%  still moving        your lineup
Cleo, Ana, Ben         96      41%  still moving        fastest first

Recommended: Ben, Ana, Cleo
141 filled = 139 emptied + 2 being carried

From 0:00: 103 delivered, 95 an hour
Ben to Ana   settled at 11.4 m by 7:59
Ana to Cleo  settled at 20.0 m by 7:05

From 1:05:00: 36 delivered, 86 an hour
Cleo changes to loaded 1.2 m/s, empty 1.7 m/s
Ben to Ana   settled at 12.2 m by 1:08:51
Ana to Cleo  settled at 21.1 m by 1:07:53

Saved the picture as class.svg
