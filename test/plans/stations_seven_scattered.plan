route: 56 m
time: 30 min
handover: 1 s
fill: 2 s
pour: 1.5 s
slow: stairs, 16 m to 28 m, 50%
slow: stairs, 18 m to 20 m, 25%
person: Ana, loaded 1.2 m/s, empty 1.2 m/s
person: Ben, loaded 0.5 m/s, empty 1.3 m/s
person: Cleo, loaded 1.6 m/s, empty 1.9 m/s
person: Dev, loaded 1 m/s, empty 1.5 m/s
person: Eli, loaded 1.7 m/s, empty 0.9 m/s
person: Fay, loaded 0.7 m/s, empty 1.4 m/s
person: Gus, loaded 1.4 m/s, empty 1.8 m/s
stations: even
stations: 3 m, 7 m, 12 m, 16 m, 24 m, 40 m
stations: 2 m, 4 m, 6 m, 8 m, 10 m, 12 m
start: 0 m, 0 m, 20 m, 20 m, 30 m, 56 m, 56 m
