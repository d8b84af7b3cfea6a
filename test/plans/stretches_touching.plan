route: 40 m
time: 10 min
handover: 1 s
fill: 2 s
pour: 1.5 s
person: Alexandra, loaded 1.1 m/s, empty 1.6 m/s
person: Benjamin, loaded 0.5 m/s, empty 1.3 m/s
person: Charlotte, loaded 1.4 m/s, empty 1.8 m/s
person: Dominic, loaded 0.8 m/s, empty 1.4 m/s
slow: lower stairs, 12 m to 15 m, 50%
slow: landing, 15 m to 17 m, 80%
slow: upper stairs, 17 m to 20 m, 50%
