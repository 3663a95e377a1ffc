#!/usr/bin/env python3
"""Lists a wall of 1,000 pictures, and hangs each one from the printed holes alone."""
import json
import math
import os
import random
import re
import subprocess

random.seed(1)
WIDTH, HEIGHT, LIMIT = 1_000_000, 3000, 10


def random_picture(number):
    width, height = random.randint(200, 900), random.randint(200, 900)
    span = random.randint(100, width)
    wire = {
        "span": span,
        "length": span + random.randint(1, 200),
        "spread": random.choice([0, random.randint(1, span)]),
    }
    frame = {
        "width": width,
        "height": height,
        "weight": random.randint(1, 15),
        "hardware": random.choice([{"wire": wire}, {"d_rings": span}, "sawtooth"]),
        "drop": random.randint(1, height // 2),
        "hook_offset": random.randint(0, 40),
    }
    left, bottom = (number - 1) * 1000, random.randint(500, 1500)
    return {"number": number, "name": "Family", "frame": frame, "left": left, "bottom": bottom}


def random_pipe():
    place = {"left": random.randint(0, WIDTH - 200), "bottom": 0, "width": 200, "height": HEIGHT}
    return {"name": "Pipe", "kind": "hidden", "clearance": 50, **place}


def top_edge(frame, holes):
    """Lets the frame down onto its hooks, until the wire is taut."""
    rest = holes[0][1] - frame["hook_offset"]
    if "wire" not in frame["hardware"]:
        return rest + frame["drop"]
    wire, apart = frame["hardware"]["wire"], holes[-1][0] - holes[0][0]
    high, low = 0, wire["length"]
    for _ in range(50):
        sag = (high + low) / 2
        needed = apart + 2 * math.hypot((wire["span"] - apart) / 2, sag)
        high, low = (sag, low) if needed < wire["length"] else (high, sag)
    return rest - sag + frame["drop"]


pictures = [random_picture(number) for number in range(1, 1001)]
studs = [{"center": center, "width": 38} for center in range(200, WIDTH, 400)]
pipes = [random_pipe() for _ in range(200)]
wall = {"width": WIDTH, "height": HEIGHT, "weight_limit": LIMIT}
with open("wall.json", "w") as file:
    plan = {"units": "metric", "wall": wall, "studs": studs, "areas": pipes, "pictures": pictures}
    json.dump(plan, file)

command = [os.environ["PROGRAM"], "wall.json", "--list"]
run = subprocess.run(command, capture_output=True, text=True, timeout=60)
assert run.returncode == 3, run.stderr
entries = run.stdout.split("\n\n")[1:]
assert len(entries) == len(pictures)

hung = 0
for picture, entry in zip(pictures, entries):
    frame = picture["frame"]
    found = re.findall(r"Drill +(\d+) mm across +(\d+) mm up", entry)
    holes = [(int(x), int(y)) for x, y in found]
    assert ("DO NOT DRILL" in entry) == (not holes), entry
    if not holes:
        continue

    hung += 1
    assert abs(top_edge(frame, holes) - picture["bottom"] - frame["height"]) <= 0.5, entry
    for x, _ in holes:
        assert not any(pipe["left"] - 50 <= x <= pipe["left"] + 250 for pipe in pipes), entry
    on_studs = all(any(abs(x - stud["center"]) <= 19 - 10 for stud in studs) for x, _ in holes)
    assert ("HEAVY" in entry) == (frame["weight"] > LIMIT and not on_studs), entry

assert 800 < hung < 1000, hung
