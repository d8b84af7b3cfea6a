route: 30 m
time: 20 min
handover: 1 s
fill: 2 s
pour: 1.5 s
slow: stairs, 12 m to 16 m, 50%
person: Ana, loaded 1.1 m/s, empty 1.6 m/s
person: Ben, loaded 0.5 m/s, empty 1.3 m/s
person: Cleo, loaded 1.6 m/s, empty 1.9 m/s
person: Dev, loaded 0.8 m/s, empty 1.5 m/s
start: 0 m, 10 m, 20 m, 30 m
