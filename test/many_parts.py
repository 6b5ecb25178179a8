#!/usr/bin/env python3
"""Runs the built program, $PROGRAM, with thousands of parts in the way."""
import os
import random
import re
import subprocess

FACES = "f -5 -6 -7 -8\nf -4 -3 -2 -1\nf -8 -7 -3 -4\nf -7 -6 -2 -3\nf -6 -5 -1 -2\nf -5 -8 -4 -1\n"
COUNT = 4000
COMMAND = [os.environ["PROGRAM"], "machine.obj", "--find", "valve", "--steps", "-o", "out.png"]
COMMAND += ["--eye", "0,0,0", "--up", "0,-1,0"]


def box(name, half, near):
    corners = [(-half, -half), (half, -half), (half, half), (-half, half)]
    points = "".join(f"v {x} {y} {z}\n" for z in (near, near + 0.0005) for x, y in corners)
    return f"o {name}\n{points}{FACES}"


def steps_for(depths):
    """Returns the sheets' positions in the order that they come off, each in a step of its own."""
    with open("machine.obj", "w") as file:
        file.write(box("valve", 0.6, 10))
        file.writelines(box(at, 0.6, near) for at, near in enumerate(depths))
    ended = subprocess.run(COMMAND, capture_output=True, text=True, check=True, timeout=60)
    without = re.fullmatch(r"cutaway: (\d+) parts have no balloon, for lack of room\n", ended.stderr)
    assert without and COUNT - 500 < int(without[1]) < COUNT - 30, ended.stderr
    steps = [line.split("\t") for line in ended.stdout.splitlines() if line.startswith("step")]
    assert [int(step[1]) for step in steps] == list(range(1, COUNT + 1))
    assert [step[3] for step in steps] == ["0"] * (COUNT - 1) + ["100"]
    return [int(step[4]) for step in steps]


# A shuffled stack, and then two layers of flush sheets, which make four million pairs.
for depths in ([5 + at / 1000 for at in range(COUNT)], [7 + at % 2 for at in range(COUNT)]):
    random.Random(1).shuffle(depths)
    assert steps_for(depths) == sorted(range(COUNT), key=lambda at: depths[at])

# Of those last sheets, all but ten are left out, each by a pattern of its own.
patterns = [word for at in range(10, COUNT) for word in ("--without", f"*{at}" if at > 999 else str(at))]
ended = subprocess.run(COMMAND + patterns, capture_output=True, text=True, check=True, timeout=60)
steps = [line.split("\t") for line in ended.stdout.splitlines() if line.startswith("step")]
assert [int(step[4]) for step in steps] == sorted(range(10), key=lambda at: depths[at]), steps
assert ended.stderr == "", ended.stderr
