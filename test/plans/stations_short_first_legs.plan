route: 100 m
time: 20 min
handover: 1 s
slow: stairs, 0 m to 3 m, 10%
person: Ana, loaded 1 m/s, empty 1.5 m/s
person: Ben, loaded 1 m/s, empty 1.5 m/s
person: Cleo, loaded 1 m/s, empty 1.5 m/s
person: Dev, loaded 1 m/s, empty 1.5 m/s
stations: 1 m, 2 m, 6 m
