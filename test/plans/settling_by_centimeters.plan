route: 3 m
time: 1 min
handover: 1 s
person: Ana, loaded 0.8 m/s, empty 2 m/s
person: Ben, loaded 0.9 m/s, empty 2 m/s
person: Cleo, loaded 1.5 m/s, empty 2 m/s
