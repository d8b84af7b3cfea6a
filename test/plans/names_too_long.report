7 people on 30 m for 10 min. Tried 9 lineups (not every order).
Each lineup is listed from the source to the far end.

Lineup                                                                                                                                             Delivered  Held up  Handover points
Volunteer 4 (north), Volunteer 5 (north), Volunteer 2 (north), Volunteer 3 (north), Volunteer 1 (north), Volunteer 6 (north), Volunteer 7 (north)         62       1%  still moving     slowest first, most burdened first
Volunteer 1 (north), Volunteer 2 (north), Volunteer 3 (north), Volunteer 4 (north), Volunteer 5 (north), Volunteer 6 (north), Volunteer 7 (north)         61       4%  still moving     as entered
Volunteer 7 (north), Volunteer 6 (north), Volunteer 1 (north), Volunteer 3 (north), Volunteer 2 (north), Volunteer 5 (north), Volunteer 4 (north)         45      44%  still moving     fastest first

Recommended: Volunteer 4 (north), Volunteer 5 (north), Volunteer 2 (north), Volunteer 3 (north), Volunteer 1 (north), Volunteer 6 (north), Volunteer 7 (north)
67 filled = 62 emptied + 5 being carried
6 other lineups delivered as many.

Volunteer 4 (north) to Volunteer 5 (north)  still moving between 2.2 m and 2.4 m
Volunteer 5 (north) to Volunteer 2 (north)  still moving between 5.0 m and 5.4 m
Volunteer 2 (north) to Volunteer 3 (north)  still moving between 8.5 m and 8.8 m
Volunteer 3 (north) to Volunteer 1 (north)  still moving between 13.1 m and 13.4 m
Volunteer 1 (north) to Volunteer 6 (north)  still moving between 18.3 m and 18.6 m
Volunteer 6 (north) to Volunteer 7 (north)  still moving between 24.2 m and 24.5 m

Saved the picture as bucket-chain.svg
