route: 30 m
time: 10 min
handover: 1 s
person: P1, loaded 0.6 m/s, empty 1.5 m/s
person: P3, loaded 0.7 m/s, empty 1.5 m/s
person: P5, loaded 0.8 m/s, empty 1.5 m/s
person: P7, loaded 0.9 m/s, empty 1.5 m/s
person: P9, loaded 1 m/s, empty 1.5 m/s
person: P11, loaded 1.1 m/s, empty 1.5 m/s
person: P2, loaded 0.65 m/s, empty 1.5 m/s
person: P4, loaded 0.75 m/s, empty 1.5 m/s
person: P6, loaded 0.85 m/s, empty 1.5 m/s
person: P8, loaded 0.95 m/s, empty 1.5 m/s
person: P10, loaded 1.05 m/s, empty 1.5 m/s
person: P12, loaded 1.15 m/s, empty 1.5 m/s
start: 30 m, 30 m, 30 m, 30 m, 30 m, 30 m, 30 m, 30 m, 30 m, 30 m, 30 m, 30 m
