#!/usr/bin/env python3
"""Lists a wall of 1,000 pictures, and hangs each one from the printed holes alone."""
import math
import random
import re

from kilometre_wall import LIMIT, STUDS, drilling_list, is_piped, random_pipes

random.seed(1)


def random_picture(number):
    width, height = random.randint(200, 900), random.randint(200, 900)
    span = random.randint(100, width)
    wire = {
        "span": span,
        "length": span + random.randint(1, 200),
        "spread": random.choice([0, random.randint(1, span)]),
    }
    frame = {
        "width": width,
        "height": height,
        "weight": random.randint(1, 15),
        "hardware": random.choice([{"wire": wire}, {"d_rings": span}, "sawtooth"]),
        "drop": random.randint(1, height // 2),
        "hook_offset": random.randint(0, 40),
    }
    left, bottom = (number - 1) * 1000, random.randint(500, 1500)
    return {"number": number, "name": "Family", "frame": frame, "left": left, "bottom": bottom}


def top_edge(frame, holes):
    """Lets the frame down onto its hooks, until the wire is taut."""
    rest = holes[0][1] - frame["hook_offset"]
    if "wire" not in frame["hardware"]:
        return rest + frame["drop"]
    wire, apart = frame["hardware"]["wire"], holes[-1][0] - holes[0][0]
    high, low = 0, wire["length"]
    for _ in range(50):
        sag = (high + low) / 2
        needed = apart + 2 * math.hypot((wire["span"] - apart) / 2, sag)
        high, low = (sag, low) if needed < wire["length"] else (high, sag)
    return rest - sag + frame["drop"]


pictures = [random_picture(number) for number in range(1, 1001)]
pipes = random_pipes()
_, entries = drilling_list(pictures, pipes)

hung = 0
for picture, entry in zip(pictures, entries):
    frame = picture["frame"]
    found = re.findall(r"Drill +(\d+) mm across +(\d+) mm up", entry)
    holes = [(int(x), int(y)) for x, y in found]
    assert ("DO NOT DRILL" in entry) == (not holes), entry
    if not holes:
        continue

    hung += 1
    assert abs(top_edge(frame, holes) - picture["bottom"] - frame["height"]) <= 0.5, entry
    for x, _ in holes:
        assert not is_piped(pipes, x), entry
    on_studs = all(any(abs(x - stud["center"]) <= 19 - 10 for stud in STUDS) for x, _ in holes)
    assert ("HEAVY" in entry) == (frame["weight"] > LIMIT and not on_studs), entry

assert 800 < hung < 1000, hung
