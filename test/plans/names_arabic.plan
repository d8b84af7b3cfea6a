route: 30 m
time: 10 min
handover: 1 s
person: Ana, loaded 0.5 m/s, empty 1.5 m/s
person: علي, loaded 0.8 m/s, empty 1.5 m/s
person: عمر, loaded 1.1 m/s, empty 1.5 m/s
person: Dev, loaded 1.6 m/s, empty 1.5 m/s
lineup: Ana, عمر, علي, Dev
