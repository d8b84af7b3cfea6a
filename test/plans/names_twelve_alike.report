12 people on 60 m for 10 min. Tried 15 lineups (not every order).
Each lineup is listed from the source to the far end.

Lineup                                                                                                                                                         Delivered  Held up  Handover points
Volunteer 4, Volunteer 5, Volunteer 2, Volunteer 8, Volunteer 9, Volunteer 3, Volunteer 12, Volunteer 11, Volunteer 1, Volunteer 10, Volunteer 6, Volunteer 7         47       2%  still moving
Volunteer 4, Volunteer 5, Volunteer 2, Volunteer 8, Volunteer 9, Volunteer 12, Volunteer 3, Volunteer 11, Volunteer 1, Volunteer 10, Volunteer 6, Volunteer 7         47       2%  still moving     slowest first
Volunteer 4, Volunteer 5, Volunteer 2, Volunteer 8, Volunteer 3, Volunteer 11, Volunteer 9, Volunteer 12, Volunteer 1, Volunteer 6, Volunteer 10, Volunteer 7         47       3%  still moving     most burdened first
Volunteer 1, Volunteer 2, Volunteer 3, Volunteer 4, Volunteer 5, Volunteer 6, Volunteer 7, Volunteer 8, Volunteer 9, Volunteer 10, Volunteer 11, Volunteer 12         44      14%  still moving     as entered
Volunteer 7, Volunteer 6, Volunteer 10, Volunteer 1, Volunteer 11, Volunteer 3, Volunteer 12, Volunteer 9, Volunteer 8, Volunteer 2, Volunteer 5, Volunteer 4         36      56%  still moving     fastest first

Recommended: Volunteer 4, Volunteer 5, Volunteer 2, Volunteer 8, Volunteer 9, Volunteer 3, Volunteer 12, Volunteer 11, Volunteer 1, Volunteer 10, Volunteer 6, Volunteer 7
54 filled = 47 emptied + 7 being carried
12 other lineups delivered as many.

Volunteer 4 to Volunteer 5    still moving between 1.6 m and 8.3 m
Volunteer 5 to Volunteer 2    still moving between 4.2 m and 12.6 m
Volunteer 2 to Volunteer 8    still moving between 6.9 m and 16.1 m
Volunteer 8 to Volunteer 9    still moving between 11.3 m and 19.6 m
Volunteer 9 to Volunteer 3    still moving between 15.2 m and 22.7 m
Volunteer 3 to Volunteer 12   still moving between 18.2 m and 26.6 m
Volunteer 12 to Volunteer 11  still moving between 20.2 m and 30.2 m
Volunteer 11 to Volunteer 1   still moving between 23.5 m and 35.6 m
Volunteer 1 to Volunteer 10   still moving between 27.6 m and 42.1 m
Volunteer 10 to Volunteer 6   still moving between 32.8 m and 48.5 m
Volunteer 6 to Volunteer 7    still moving between 42.7 m and 55.0 m

Saved the picture as bucket-chain.svg
