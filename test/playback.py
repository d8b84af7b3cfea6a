#!/usr/bin/env python3
"""Reads the built program's picture as XML, plays it, and checks the rules in what a viewer sees."""
import bisect
import os
import re
import subprocess
import xml.etree.ElementTree as ElementTree

PLAN = """
route: 30 m
slow: <stairs> & "ramp", 12 m to 16 m, 50%
time: 10 min
handover: 1 s
fill: 2 s
person: Ana, loaded 1.1 m/s, empty 1.6 m/s
person: Bén, loaded 0.5 m/s, empty 1.3 m/s
person: Cleo, loaded 1.6 m/s, empty 1.9 m/s
"""
COUNTER_ROW_HEIGHT = 20


def tracks(lane, kind):
    """Returns, for each element of this class, its animated value as a function of the loop's progress."""
    return [player(element[0]) for element in lane.iter() if element.get("class") == kind]


def player(animation):
    times = [float(time) for time in animation.get("keyTimes").split(";")]
    values = [[float(n) for n in value.split()] for value in animation.get("values").split(";")]

    # A browser silently ignores an animation that breaks these.
    assert len(times) == len(values) and times == sorted(times) and (times[0], times[-1]) == (0, 1)

    def value_at(progress):
        i = bisect.bisect_right(times, progress) - 1
        if animation.get("calcMode") == "discrete":
            return values[i]
        share = (progress - times[i]) / (times[i + 1] - times[i])
        return [a + (b - a) * share for a, b in zip(values[i], values[i + 1])]

    return value_at


def check_lane(lane, delivered):
    workers, buckets, counters, marks = (tracks(lane, kind) for kind in ["worker", "bucket", "counter", "mark"])
    assert len(workers) == len(buckets) == len(counters) == 3
    marks_seen = []
    for frame in range(2000):
        progress = frame / 2000
        places = [worker(progress)[0] for worker in workers]
        assert places[0] < places[1] < places[2], (progress, places)
        filled, emptied, carried = (-counter(progress)[1] / COUNTER_ROW_HEIGHT for counter in counters)
        assert filled == emptied + carried, progress
        assert carried == sum(bucket(progress)[0] for bucket in buckets), progress
        marks_seen.append(sum(mark(progress)[0] for mark in marks))
    assert emptied == delivered
    assert marks_seen == sorted(marks_seen) and (marks_seen[0], marks_seen[-1]) == (0, len(marks))
    assert 2 * emptied <= len(marks) <= 2 * filled


with open("plan", "w", encoding="utf-8") as plan:
    plan.write(PLAN)
report = subprocess.check_output([os.environ["PROGRAM"], "plan"], encoding="utf-8")
counts = [int(count) for count in re.findall(r"(\d+) +\d+%", report)]
picture = ElementTree.parse("bucket-chain.svg").getroot()
lanes = [element for element in picture if element.get("class") == "lane"]
assert len(lanes) == len(counts) == 3 and counts[0] == max(counts)
for lane, count in zip(lanes, counts):
    check_lane(lane, count)
for element in picture.iter():
    if element.get("keyTimes"):
        player(element)
