route: 30 m
time: 10 min
handover: 1 s
fill: 2 s
pour: 1.5 s
person: Volunteer 1 (north), loaded 1.2 m/s, empty 1.7 m/s
person: Volunteer 2 (north), loaded 0.7 m/s, empty 1.4 m/s
person: Volunteer 3 (north), loaded 1 m/s, empty 1.6 m/s
person: Volunteer 4 (north), loaded 0.5 m/s, empty 1.3 m/s
person: Volunteer 5 (north), loaded 0.6 m/s, empty 1.2 m/s
person: Volunteer 6 (north), loaded 1.4 m/s, empty 1.9 m/s
person: Volunteer 7 (north), loaded 1.5 m/s, empty 1.8 m/s
