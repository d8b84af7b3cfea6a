#!/usr/bin/env python3
"""Reads the built program's picture as XML, plays it, and checks what a viewer sees against the
rules, the plan and the printed report. Places and times are read off the picture's own axes."""
import bisect
import functools
import os
import re
import subprocess
import xml.etree.ElementTree as ElementTree

PLAN = """
route: 30 m
slow: <stairs> & "ramp", 12 m to 16 m, 50%
time: 10 min
handover: 1 s
fill: 2 s
person: Ana, loaded 1.1 m/s, empty 1.6 m/s
person: Bén, loaded 0.5 m/s, empty 1.3 m/s
person: Cleo, loaded 1.6 m/s, empty 1.9 m/s
"""
ROUTE_METERS = 30
COUNTER_ROW_HEIGHT = 20
FIGURE_WIDTH = 26
PAUSE_SECONDS = 5

# A place is written to a tenth of a pixel, so two that should agree can be this far apart.
ROUNDING = 0.11


def of_class(lane, kind):
    return [element for element in lane.iter() if element.get("class") == kind]


def tracks(lane, kind):
    """Returns, for each element of this class, its animated value as a function of the loop's progress."""
    return [player(element[0]) for element in of_class(lane, kind)]


def numbers(text):
    return [float(number) for number in re.findall(r"-?[\d.]+", text)]


def text_of(element):
    return "".join(element.itertext())


def seconds(clock):
    minutes, rest = clock.split(":")
    return 60 * int(minutes) + int(rest)


@functools.lru_cache(maxsize=None)
def player(animation):
    times = [float(time) for time in animation.get("keyTimes").split(";")]
    values = [[float(n) for n in value.split()] for value in animation.get("values").split(";")]

    # A browser silently ignores an animation that breaks these.
    assert len(times) == len(values) and times == sorted(times) and (times[0], times[-1]) == (0, 1)

    def value_at(progress):
        i = bisect.bisect_right(times, progress) - 1
        if animation.get("calcMode") == "discrete":
            return values[i]
        share = (progress - times[i]) / (times[i + 1] - times[i])
        return [a + (b - a) * share for a, b in zip(values[i], values[i + 1])]

    return value_at


class Lane:
    """One lineup's part of a picture that shows `shown` seconds at `speed`."""

    def __init__(self, root, shown, speed):
        self.root, self.shown = root, shown
        self.loop = shown + PAUSE_SECONDS * speed
        self.parents = {child: parent for parent in root.iter() for child in parent}
        frame = root.find(".//{*}rect[@fill='#f8fafc']")
        self.left, self.top = self.place(frame, frame.get("x"), frame.get("y"))
        self.width, self.height = float(frame.get("width")), float(frame.get("height"))

    def place(self, element, x, y):
        """Where a point of an element ends up in the lane, after the groups around it have moved it."""
        x, y = float(x), float(y)
        while element is not self.root:
            transform = element.get("transform", "translate(0 0)")
            assert re.fullmatch(r"translate\([^()]*\)", transform), transform
            x, y = x + numbers(transform)[0], y + numbers(transform)[1]
            element = self.parents[element]
        return x, y

    def x_of(self, meters):
        return self.left + self.width * meters / ROUTE_METERS

    def y_of(self, time):
        return self.top + self.height * time / self.shown

    def labels(self, pattern):
        texts = (text for text in self.root.iterfind(".//{*}text") if re.fullmatch(pattern, text_of(text)))
        return [(text.text, self.place(text, text.get("x"), text.get("y"))) for text in texts]

    def marks(self, color):
        """Each mark's x, and the time at which it appears."""
        return [
            (self.place(mark, *numbers(mark.get("d"))[:2])[0], numbers(mark[0].get("keyTimes"))[1] * self.loop)
            for mark in of_class(self.root, "mark")
            if self.parents[mark].get("stroke") == color
        ]

    def dots(self, color):
        dots = self.root.iterfind(f".//{{*}}g[@fill='{color}']/{{*}}circle")
        return [self.place(dot, dot.get("cx"), dot.get("cy")) for dot in dots]

    def colors(self):
        return [worker.find("{*}g").get("stroke") for worker in of_class(self.root, "worker")]


def check_rules(lane):
    """Returns the count of emptied buckets that the lane ends with."""
    workers, buckets, counters, marks = (tracks(lane.root, kind) for kind in ["worker", "bucket", "counter", "mark"])
    assert len(workers) == len(buckets) == len(counters) == 3
    marks_seen = []
    for frame in range(2000):
        progress = frame / 2000
        places = [worker(progress)[0] for worker in workers]
        assert places[0] < places[1] < places[2], (progress, places)
        filled, emptied, carried = (-counter(progress)[1] / COUNTER_ROW_HEIGHT for counter in counters)
        assert filled == emptied + carried, progress
        assert carried == sum(bucket(progress)[0] for bucket in buckets), progress
        marks_seen.append(sum(mark(progress)[0] for mark in marks))
    assert marks_seen == sorted(marks_seen) and (marks_seen[0], marks_seen[-1]) == (0, len(marks))
    assert 2 * emptied <= len(marks) <= 2 * filled

    # Each row that a counter slides to holds its own number.
    for counter, last in zip(of_class(lane.root, "counter"), [filled, emptied, carried]):
        rows = [(float(row.get("y")), row.text) for row in counter[1:]]
        assert len(rows) > last and rows == [(i * COUNTER_ROW_HEIGHT, str(i)) for i in range(len(rows))]
    return emptied


def check_scenery(lane):
    distances, times = lane.labels(r"\d+ m"), lane.labels(r"\d+:\d\d")
    assert (distances[0][0], distances[-1][0]) == ("0 m", "30 m")
    assert (seconds(times[0][0]), seconds(times[-1][0])) == (0, lane.shown)
    for label, (x, _) in distances:
        assert abs(x - lane.x_of(numbers(label)[0])) < ROUNDING, label

    # A label's baseline is 4 pixels below the line that it names.
    for label, (_, y) in times:
        assert abs(y - 4 - lane.y_of(seconds(label))) < ROUNDING, label

    stairs = lane.root.find(".//{*}rect[@fill='#f59e0b']")
    left = lane.place(stairs, stairs.get("x"), 0)[0]
    assert abs(left - lane.x_of(12)) < ROUNDING
    assert abs(left + float(stairs.get("width")) - lane.x_of(16)) < ROUNDING


def check_marks(lane, giver):
    """A mark appears when and where the giver's bucket is seen to go to the next figure."""
    workers, buckets = tracks(lane.root, "worker"), tracks(lane.root, "bucket")
    marks, dots = lane.marks(lane.colors()[giver]), lane.dots(lane.colors()[giver])
    held = numbers(of_class(lane.root, "bucket")[giver][0].get("values"))
    assert len(marks) == len(dots) == list(zip(held, held[1:])).count((1, 0)) > 0
    for (x, time), (dot_x, dot_y) in zip(marks, dots):
        before, after = (time - 0.0005) / lane.loop, (time + 0.0005) / lane.loop
        assert (buckets[giver](before), buckets[giver + 1](before)) == ([1], [0]), time
        assert (buckets[giver](after), buckets[giver + 1](after)) == ([0], [1]), time

        # The two stand on either side of it, unless a third figure or an end has pushed them aside.
        places = [worker(time / lane.loop)[0] for worker in workers]
        others = places[:giver] + places[giver + 2 :] + [lane.x_of(0), lane.x_of(ROUTE_METERS)]
        is_crowded = any(abs(other - x) < 2 * FIGURE_WIDTH for other in others)
        middle = (places[giver] + places[giver + 1]) / 2
        assert abs(middle - x) < (1.5 * FIGURE_WIDTH if is_crowded else 0) + 2 * ROUNDING, time
        assert dot_x == x and abs(dot_y - lane.y_of(time)) < ROUNDING, time


def check_settling(lane, report):
    """The marks end up where the report says that they settled, and stay close from when it says."""
    points = re.findall(r"settled at ([\d.]+) m by (\S+)", report)
    assert len(points) == 2
    band = lane.width * 0.05 / 3
    for color, (meters, since) in zip(lane.colors(), points):
        marks = lane.marks(color)
        assert abs(marks[-1][0] - lane.x_of(float(meters))) < lane.x_of(0.05) - lane.x_of(0) + ROUNDING
        first = next(i for i, (_, time) in enumerate(marks) if time >= seconds(since))
        places = [x for x, _ in marks]
        assert max(places[first:]) - min(places[first:]) <= band + ROUNDING
        assert max(places[first - 1 :]) - min(places[first - 1 :]) > band - ROUNDING


def check_card(lane, row, is_first, legend):
    names, delivered, held_up, balance, ideas = re.split(r"  +", row)
    assert [text_of(text) for text in lane.root.findall("{*}text")[:4]] == [
        "Recommended: " + names if is_first else names,
        ideas,
        f"{delivered} delivered in 10 min",
        f"{balance}, held up {held_up}",
    ]
    figures = [worker.find("{*}title").text for worker in of_class(lane.root, "worker")]
    assert figures == names.split(", ") and lane.colors() == [legend[name] for name in figures]


def check_still_picture(picture):
    """A viewer that can't animate shows what the others end with."""
    for element in picture.iter():
        for animation in element.findall("*[@keyTimes]"):
            if element.get("class") != "mark":
                still = element.get(animation.get("attributeName"), "1")
                assert numbers(still) == player(animation)(0.9999999), still
            else:
                assert element.get("opacity") is None and player(animation)(0.9999999) == [1]


def check_picture(shown, speed):
    options = ["--show", str(shown // 60), "--speed", str(speed)]
    report = subprocess.check_output([os.environ["PROGRAM"], "plan", *options], encoding="utf-8")
    rows = [row for row in report.splitlines() if "%" in row]
    counts = [int(count) for count in re.findall(r"(\d+) +\d+%", report)]
    picture = ElementTree.parse("bucket-chain.svg").getroot()
    lanes = [Lane(element, shown, speed) for element in of_class(picture, "lane")]
    assert len(lanes) == len(counts) == 3 and counts[0] == max(counts)

    swatches, names = picture.findall("{*}circle"), picture.findall("{*}text/{*}tspan")
    legend = {name.text: swatch.get("fill") for name, swatch in zip(names, swatches)}
    assert len(set(legend.values())) == 3

    for lane, row in zip(lanes, rows):
        check_card(lane, row, lane is lanes[0], legend)
        check_scenery(lane)
        check_marks(lane, 0)
        check_marks(lane, 1)
    emptied = [check_rules(lane) for lane in lanes]
    if shown == 600:
        assert emptied == counts
        check_settling(lanes[0], report)

    # The tanks' levels can be compared, and the charts are uncovered as time passes.
    levels = [-numbers(lane.root.find(".//{*}rect[@fill='#7dd3fc']").get("transform"))[1] for lane in lanes]
    for level, count in zip(levels, emptied):
        assert level > 0 and abs(level - max(levels) * count / max(emptied)) < ROUNDING
    window, lane = picture.find("{*}clipPath[@id='so-far']/{*}rect"), lanes[0]
    for time in range(0, shown + 1, 30):
        bottom = lane.top + float(window.get("y")) + player(window[0])(time / lane.loop)[0]
        assert abs(bottom - 2 - lane.y_of(time)) < ROUNDING, time
    check_still_picture(picture)


with open("plan", "w", encoding="utf-8") as plan:
    plan.write(PLAN)
check_picture(shown=600, speed=6)
check_picture(shown=240, speed=20)
