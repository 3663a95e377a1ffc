#!/usr/bin/env python3
"""Lists a wall of 1,000 plaques and the widest one, and screws each on from the printed list."""
import random
import re

from kilometre_wall import HEIGHT, WIDTH, drilling_list, is_piped, random_pipes

random.seed(1)


def plaqued(number, left, width):
    frame = {
        "width": 400,
        "height": 300,
        "weight": 2,
        "hardware": "sawtooth",
        "drop": 20,
        "hook_offset": 0,
    }
    caption = {
        "text": "1911",
        "width": width,
        "height": random.randint(1, 200),
        "side": "below",
        "gap": 50,
        "slide": 0,
        "screws_from_ends": random.randint(1, (width - 1) // 2),
    }
    place = {"left": left, "bottom": random.randint(0, 2000)}
    return {"number": number, "name": "Family", "frame": frame, "caption": caption, **place}


def is_safe(x, y):
    return 0 < x < WIDTH and 0 < y < HEIGHT and not is_piped(pipes, x)


pictures = [plaqued(at + 1, at * 1000, random.randint(3, 900)) for at in range(1000)]
pictures.append(plaqued(1001, WIDTH // 2 - 200, WIDTH))
pipes = random_pipes()
heading, entries = drilling_list(pictures, pipes)
holes = sum(entry.count("[ ] Drill") for entry in entries)
assert f"1,001 pictures, {holes:,} holes." in heading

screwed = 0
for picture, entry in zip(pictures, entries):
    found = re.findall(r"Drill +(\d+) mm across +(\d+) mm up .*, caption", entry)
    screws = [(int(x), int(y)) for x, y in found]
    assert ("DO NOT DRILL" in entry) == (not screws), entry
    if not screws:
        continue

    screwed += 1
    caption = picture["caption"]
    (first, y), (second, second_y) = screws
    corner = re.search(r"Caption top left +(-?\d+) mm across +(\d+) mm up", entry)
    left, top = map(int, corner.groups())
    assert y == second_y == top - caption["height"] // 2, entry
    assert first - left == left + caption["width"] - second == caption["screws_from_ends"], entry
    assert is_safe(first, y) and is_safe(second, y), entry

assert 700 < screwed < 1000, screwed
assert entries[-1].count(", caption") == 2
