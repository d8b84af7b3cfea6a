1 person on 10 m for 37 s. Tried 1 lineup (every order).
Each lineup is listed from the source to the far end.
Starting places: 6 m

Lineup  Delivered  Held up  Handover points
Ana             1       0%  no handovers     slowest first, fastest first, most burdened first, as entered

Recommended: Ana
2 filled = 1 emptied + 1 being carried

Saved the picture as bucket-chain.svg
