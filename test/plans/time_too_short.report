3 people on 30 m for 7.5 s. Tried 6 lineups (every order).
Each lineup is listed from the source to the far end.

Lineup          Delivered  Held up  Handover points
Ben, Ana, Cleo          0      27%  too few to tell  slowest first, most burdened first
Cleo, Ana, Ben          0      27%  too few to tell  fastest first
Ana, Ben, Cleo          0      27%  too few to tell  as entered

Recommended: Ben, Ana, Cleo
2 filled = 0 emptied + 2 being carried
No lineup delivered a bucket, so this says little. Try a longer time.

Ben to Ana   too few handovers to tell
Ana to Cleo  too few handovers to tell

Stations at 10 m, 20 m
Best with these: Ben, Ana, Cleo
1 filled = 0 emptied + 1 being carried
Held up 67%. Delivered as many as without stations.

Saved the picture as bucket-chain.svg
