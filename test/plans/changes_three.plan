route: 20 m
time: 30 min
handover: 1 s
fill: 2 s
pour: 1.5 s
slow: stairs, 8 m to 12 m, 50%
person: Ana, loaded 1.1 m/s, empty 1.6 m/s
person: Ben, loaded 0.5 m/s, empty 1.3 m/s
person: Cleo, loaded 1.6 m/s, empty 1.9 m/s
change: 20 min, Ana, loaded 0.7 m/s, empty 1.4 m/s
change: 5 min, Cleo, loaded 0.4 m/s, empty 1.1 m/s
change: 300 s, ben, loaded 0.9 m/s, empty 1.5 m/s
