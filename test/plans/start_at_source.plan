route: 20 m
time: 10 min
handover: 1 s
fill: 2 s
pour: 1.5 s
person: Ana, loaded 1.1 m/s, empty 1.6 m/s
person: Ben, loaded 0.5 m/s, empty 1.3 m/s
person: Cleo, loaded 1.6 m/s, empty 1.9 m/s
start: 0 m, 0 m, 0 m
