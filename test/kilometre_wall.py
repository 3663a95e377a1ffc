"""The longest wall, with its studs and pipes, on which the large_*.py scripts hang their pictures."""
import json
import os
import random
import subprocess

WIDTH, HEIGHT, LIMIT = 1_000_000, 3000, 10
STUDS = [{"center": center, "width": 38} for center in range(200, WIDTH, 400)]


def random_pipes():
    pipe = {"name": "Pipe", "kind": "hidden", "clearance": 50}
    size = {"bottom": 0, "width": 200, "height": HEIGHT}
    return [{**pipe, "left": random.randint(0, WIDTH - 200), **size} for _ in range(200)]


def is_piped(pipes, x):
    return any(pipe["left"] - 50 <= x <= pipe["left"] + 250 for pipe in pipes)


def drilling_list(pictures, pipes):
    """Returns the heading and each picture's entry. The pipes always hold back some picture."""
    wall = {"width": WIDTH, "height": HEIGHT, "weight_limit": LIMIT}
    plan = {"units": "metric", "wall": wall, "studs": STUDS, "areas": pipes, "pictures": pictures}
    with open("wall.json", "w") as file:
        json.dump(plan, file)

    command = [os.environ["PROGRAM"], "wall.json", "--list"]
    run = subprocess.run(command, capture_output=True, text=True, timeout=60)
    assert run.returncode == 3, run.stderr
    heading, *entries = run.stdout.split("\n\n")
    assert len(entries) == len(pictures)
    return heading, entries
