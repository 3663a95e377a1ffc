#!/usr/bin/env python3
"""Lists a wall of 1,000 plaques and the widest one, and screws each on from the printed list."""
import json
import os
import random
import re
import subprocess

random.seed(1)
WIDTH, HEIGHT = 1_000_000, 3000


def plaqued(number, left, width):
    frame = {
        "width": 400,
        "height": 300,
        "weight": 2,
        "hardware": "sawtooth",
        "drop": 20,
        "hook_offset": 0,
    }
    caption = {
        "text": "1911",
        "width": width,
        "height": random.randint(1, 200),
        "side": "below",
        "gap": 50,
        "slide": 0,
        "screws_from_ends": random.randint(1, (width - 1) // 2),
    }
    place = {"left": left, "bottom": random.randint(0, 2000)}
    return {"number": number, "name": "Family", "frame": frame, "caption": caption, **place}


def random_pipe():
    place = {"left": random.randint(0, WIDTH - 200), "bottom": 0, "width": 200, "height": HEIGHT}
    return {"name": "Pipe", "kind": "hidden", "clearance": 50, **place}


def is_safe(x, y):
    is_piped = any(pipe["left"] - 50 <= x <= pipe["left"] + 250 for pipe in pipes)
    return 0 < x < WIDTH and 0 < y < HEIGHT and not is_piped


pictures = [plaqued(at + 1, at * 1000, random.randint(3, 900)) for at in range(1000)]
pictures.append(plaqued(1001, WIDTH // 2 - 200, WIDTH))
studs = [{"center": center, "width": 38} for center in range(200, WIDTH, 400)]
pipes = [random_pipe() for _ in range(200)]
wall = {"width": WIDTH, "height": HEIGHT, "weight_limit": 10}
with open("wall.json", "w") as file:
    plan = {"units": "metric", "wall": wall, "studs": studs, "areas": pipes, "pictures": pictures}
    json.dump(plan, file)

command = [os.environ["PROGRAM"], "wall.json", "--list"]
run = subprocess.run(command, capture_output=True, text=True, timeout=60)
assert run.returncode == 3, run.stderr
heading, *entries = run.stdout.split("\n\n")
assert len(entries) == len(pictures)
assert f"1,001 pictures, {run.stdout.count('[ ] Drill'):,} holes." in heading

screwed = 0
for picture, entry in zip(pictures, entries):
    found = re.findall(r"Drill +(\d+) mm across +(\d+) mm up .*, caption", entry)
    screws = [(int(x), int(y)) for x, y in found]
    assert ("DO NOT DRILL" in entry) == (not screws), entry
    if not screws:
        continue

    screwed += 1
    caption = picture["caption"]
    (first, y), (second, second_y) = screws
    corner = re.search(r"Caption top left +(-?\d+) mm across +(\d+) mm up", entry)
    left, top = map(int, corner.groups())
    assert y == second_y == top - caption["height"] // 2, entry
    assert first - left == left + caption["width"] - second == caption["screws_from_ends"], entry
    assert is_safe(first, y) and is_safe(second, y), entry

assert 700 < screwed < 1000, screwed
assert entries[-1].count(", caption") == 2
