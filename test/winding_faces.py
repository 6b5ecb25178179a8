#!/usr/bin/env python3
"""Runs the built program, $PROGRAM, on thin sheets whose ends are each one face of many corners."""
import math
import os
import random
import subprocess

CORNERS = 10000

# By the square of the corners, each takes a few seconds at most. By their cube, it takes minutes.
TIME_LIMIT = 60


def prism(name, ring, near, far):
    size = len(ring)
    lines = ["o " + name] + ["v %.6f %.6f %.6f" % (x, y, z) for y in (near, far) for x, z in ring]
    faces = [range(-2 * size, -size), range(-1, -size - 1, -1)]
    for at in range(size):
        after = (at + 1) % size
        faces.append((after - 2 * size, at - 2 * size, at - size, after - size))
    return "\n".join(lines + ["f " + " ".join(map(str, face)) for face in faces]) + "\n"


def list_for(fin):
    with open("fin.obj", "w") as file:
        file.write(prism("valve", [(-0.2, -0.2), (0.2, -0.2), (0.2, 0.2), (-0.2, 0.2)], 1, 1.4) + fin)
    command = [os.environ["PROGRAM"], "fin.obj", "--find", "valve", "--eye", "0,-4,0.3", "-o", "fin.png"]
    return subprocess.run(command, stdout=subprocess.PIPE, text=True, check=True, timeout=TIME_LIMIT).stdout


def sheet(height_at, thickness, corners=CORNERS):
    half = corners // 2
    line = [(2 * at / half - 1, height_at(at)) for at in range(half)]
    return line + [(x, z + thickness) for x, z in reversed(line)]


def coil():
    """A zigzag that's wound into a spiral."""
    half = CORNERS // 2
    inner = [(0.1 + 0.9 * at / half + 0.02 * (at % 2), at * 20 * math.pi / half) for at in range(half)]
    polar = inner + [(radius + 0.002, angle) for radius, angle in reversed(inner)]
    return [(radius * math.cos(angle), radius * math.sin(angle)) for radius, angle in polar]


def star(rng):
    polar = [(rng.uniform(0.1, 1), at * 2 * math.pi / CORNERS) for at in range(CORNERS)]
    return [(radius * math.cos(angle), radius * math.sin(angle)) for radius, angle in polar]


wave = sheet(lambda at: 0.05 * math.sin(at * math.pi / 10), 0.002, corners=20000)
printed = list_for(prism("fin", wave, 0, 0.1))
assert printed == "cut\t24635\tfin\n", printed

rng = random.Random(1)
for name, ring in [
    ("zigzag", sheet(lambda at: 0.05 * (at % 2), 0.002)),
    ("foil", sheet(lambda at: 0.5 * (at % 2), 0.00001)),  # Its area all but cancels out.
    ("ragged", sheet(lambda at: rng.uniform(0, 0.1), 0.002)),
    ("swelling", sheet(lambda at: at / CORNERS * math.sin(at * at / 1e5), 0.01)),
    ("coil", coil()),
    ("star", star(rng)),
]:
    start = rng.randrange(len(ring))
    printed = list_for(prism(name, ring[start:] + ring[:start], 0, 0.1))
    assert printed.split()[::2] == ["cut", name], printed
