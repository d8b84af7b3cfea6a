route: 70 m
time: 1 h
handover: 1 s
slow: stairs, 20 m to 30 m, 40%
person: P1, loaded 0.5 m/s, empty 1.6 m/s
person: P2, loaded 0.6 m/s, empty 1.6 m/s
person: P3, loaded 0.8 m/s, empty 1.6 m/s
person: P4, loaded 1 m/s, empty 1.6 m/s
person: P5, loaded 1.2 m/s, empty 1.6 m/s
person: P6, loaded 1.4 m/s, empty 1.6 m/s
person: P7, loaded 1.6 m/s, empty 1.6 m/s
stations: even
