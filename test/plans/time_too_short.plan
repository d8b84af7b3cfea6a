route: 30 m
time: 7.5 s
handover: 1 s
fill: 2 s
person: Ana, loaded 1.1 m/s, empty 1.6 m/s
person: Ben, loaded 0.5 m/s, empty 1.3 m/s
person: Cleo, loaded 1.6 m/s, empty 1.9 m/s
stations: 10 m, 20 m
