#!/usr/bin/env python3
"""Lists a wall of 1,000 cleats and the longest one, and fixes each from the printed list alone."""
import random
import re

from kilometre_wall import LIMIT, WIDTH, drilling_list, is_piped, random_pipes

random.seed(1)


def cleated(number, left, width, length):
    cleat = {"length": length, "screws_below": random.randint(1, 40)}
    frame = {
        "width": width,
        "height": random.randint(200, 900),
        "weight": random.randint(1, 40),
        "hardware": {"cleat": cleat},
        "drop": random.randint(0, 100),
        "hook_offset": 0,
    }
    bottom = random.randint(500, 1500)
    return {"number": number, "name": "Family", "frame": frame, "left": left, "bottom": bottom}


def random_picture(number):
    width = random.randint(200, 1000)
    return cleated(number, (number - 1) * 1000, width, random.randint(100, width))


pictures = [random_picture(number) for number in range(1, 1001)] + [cleated(1001, 0, WIDTH, WIDTH)]
pipes = random_pipes()
_, entries = drilling_list(pictures, pipes)

hung = 0
for picture, entry in zip(pictures, entries):
    frame, cleat = picture["frame"], picture["frame"]["hardware"]["cleat"]
    found = re.findall(r"Drill +(\d+) mm across +(\d+) mm up .*, (\d+) mm along", entry)
    screws = [tuple(map(int, screw)) for screw in found]
    on_studs = screws and all(abs(x % 400 - 200) <= 19 - 10 for x, _, _ in screws)
    assert ("HEAVY" in entry) == (frame["weight"] > LIMIT and not on_studs), entry
    assert ("DO NOT DRILL" in entry) == (not screws), entry
    if not screws:
        continue

    hung += 1
    center = picture["left"] + frame["width"] // 2
    assert screws[0][0] <= center - 20 and screws[-1][0] >= center + 20, entry
    corner = re.search(r"Cleat's top left +(\d+) mm across +(\d+) mm up", entry)
    left, top = map(int, corner.groups())
    assert top + frame["drop"] == picture["bottom"] + frame["height"], entry
    assert left == picture["left"] + (frame["width"] - cleat["length"]) // 2, entry
    for x, y, along in screws:
        assert (x - along, y + cleat["screws_below"]) == (left, top), entry
        assert 20 <= along <= cleat["length"] - 20, entry
        assert not 19 - 10 < abs(x % 400 - 200) < 19 + 10, entry
        assert not is_piped(pipes, x), entry

assert 800 < hung < 1000, hung
assert entries[-1].count("Drill") > 2000
