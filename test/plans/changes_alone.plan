route: 10 m
time: 90 s
handover: 1 s
fill: 2 s
pour: 3 s
person: Ana, loaded 1 m/s, empty 2 m/s
change: 35 s, Ana, loaded 0.5 m/s, empty 1 m/s
change: 57 s, Ana, loaded 2.5 m/s, empty 5 m/s
