4 people on 40 m for 10 min. Tried 24 lineups (every order).
Each lineup is listed from the source to the far end.

Lineup                                   Delivered  Held up  Handover points
Benjamin, Dominic, Alexandra, Charlotte         26       1%  still moving     slowest first, most burdened first
Alexandra, Benjamin, Charlotte, Dominic         22      22%  still moving     as entered
Charlotte, Alexandra, Dominic, Benjamin         20      45%  still moving     fastest first

Recommended: Benjamin, Dominic, Alexandra, Charlotte
29 filled = 26 emptied + 3 being carried
5 other lineups delivered as many.

Benjamin to Dominic     still moving between 6.7 m and 7.3 m
Dominic to Alexandra    still moving between 14.5 m and 15.1 m
Alexandra to Charlotte  still moving between 24.0 m and 25.0 m

Saved the picture as bucket-chain.svg
