#!/usr/bin/env python3
"""Really closes the terminal under a run that can't save, and lists the plan from its rescue file."""
import os
import pty
import select
import subprocess
import time

PROGRAM = os.environ["PROGRAM"]
RESCUE_FOLDER = os.path.abspath("home/.picture-wall")
ADD_OKAFOR = b"pOkafor\t400\t300\t2\t\x1b[C\x1b[C\t20\t0\r"

os.mkdir("home")
os.environ.update(HOME=os.path.abspath("home"), TERM="xterm")


def wait_for(terminal, text):
    shown = b""
    while text not in shown:
        assert select.select([terminal], [], [], 20)[0], (text, shown)
        shown += os.read(terminal, 65536)


def overwrite(file):
    with open(file, "w") as plan:
        plan.write("shopping list")


def make_pipe(file):
    os.remove(file)
    os.mkfifo(file)
    time.sleep(1)  # The screen looks at it meanwhile, and mustn't wait for a writer.


def add_okafor_and_close(file, spoil, last_shown):
    with open(file, "w") as plan:
        plan.write('{"units": "metric", "wall": {"width": 4000, "height": 2400, "weight_limit": 10}}')
    child, terminal = pty.fork()
    if child == 0:
        os.execv(PROGRAM, [PROGRAM, file])

    wait_for(terminal, b"quit")
    spoil(file)
    os.write(terminal, ADD_OKAFOR)
    wait_for(terminal, last_shown)
    os.close(terminal)
    os.waitpid(child, 0)


# The first is closed before any save has been tried.
add_okafor_and_close("early.json", overwrite, b"[ ]")
add_okafor_and_close("late.json", overwrite, b".picture-wall/")
add_okafor_and_close("pipe.json", make_pipe, b".picture-wall/")

names = os.listdir(RESCUE_FOLDER)
assert len(names) == 3, names
for name in names:
    command = [PROGRAM, os.path.join(RESCUE_FOLDER, name), "--list"]
    run = subprocess.run(command, capture_output=True, text=True, timeout=20)
    assert run.returncode == 0 and "#1 Okafor" in run.stdout, run
