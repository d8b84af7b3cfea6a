route: 60 m
time: 10 min
handover: 1 s
fill: 2 s
pour: 1.5 s
person: Volunteer 1, loaded 1.2 m/s, empty 1.7 m/s
person: Volunteer 2, loaded 0.7 m/s, empty 1.4 m/s
person: Volunteer 3, loaded 1 m/s, empty 1.6 m/s
person: Volunteer 4, loaded 0.5 m/s, empty 1.3 m/s
person: Volunteer 5, loaded 0.6 m/s, empty 1.2 m/s
person: Volunteer 6, loaded 1.4 m/s, empty 1.9 m/s
person: Volunteer 7, loaded 1.5 m/s, empty 1.8 m/s
person: Volunteer 8, loaded 0.8 m/s, empty 1.5 m/s
person: Volunteer 9, loaded 0.9 m/s, empty 1.3 m/s
person: Volunteer 10, loaded 1.3 m/s, empty 1.6 m/s
person: Volunteer 11, loaded 1.1 m/s, empty 1.8 m/s
person: Volunteer 12, loaded 1 m/s, empty 1.4 m/s
slow: mud, 10 m to 30 m, 70%
slow: steps, 18 m to 22 m, 40%
