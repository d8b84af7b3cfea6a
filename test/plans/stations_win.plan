route: 20 m
time: 5 min
handover: 1 s
fill: 5 s
pour: 1 s
person: Ana, loaded 0.7 m/s, empty 0.7 m/s
person: Ben, loaded 1.1 m/s, empty 1.5 m/s
person: Cleo, loaded 1.2 m/s, empty 1.6 m/s
stations: even
stations: 3 m, 11 m
stations: 3.5 m, 11 m
