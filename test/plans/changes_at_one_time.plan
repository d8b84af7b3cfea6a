route: 30 m
time: 10 min
handover: 0 s
fill: 5 s
slow: stairs, 2 m to 8 m, 50%
person: A, loaded 1.4 m/s, empty 2 m/s
person: B, loaded 0.5 m/s, empty 1.1 m/s
person: C, loaded 1.1 m/s, empty 1.1 m/s
change: 9 min, C, loaded 1.1 m/s, empty 1.1 m/s
change: 9 min, A, loaded 1.4 m/s, empty 2 m/s
change: 590 s, B, loaded 0.5 m/s, empty 1.1 m/s
stations: even
