route: 100 m
time: 7 min
handover: 1 s
fill: 2 s
person: Ana, loaded 1.6 m/s, empty 1.2 m/s
person: Ben, loaded 0.9 m/s, empty 1.1 m/s
start: 0 m, 100 m
