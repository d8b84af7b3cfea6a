route: 100 m
time: 20 min
handover: 1 s
slow: stairs, 50 m to 53 m, 10%
person: Ana, loaded 1 m/s, empty 1.5 m/s
person: Ben, loaded 1 m/s, empty 1.5 m/s
person: Cleo, loaded 1 m/s, empty 1.5 m/s
person: Dev, loaded 1 m/s, empty 1.5 m/s
person: Eli, loaded 1 m/s, empty 1.5 m/s
person: Fay, loaded 1 m/s, empty 1.5 m/s
stations: 50 m, 51 m, 52 m, 53 m, 57 m
