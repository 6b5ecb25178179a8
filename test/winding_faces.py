#!/usr/bin/env python3
"""Runs the built program, $PROGRAM, on thin sheets whose ends are each one face of 20,000 corners."""
import math
import os
import subprocess

CORNERS = 20000

# Time by the square of the corners is a second or two, and by their cube it's minutes.
TIME_LIMIT = 30


def prism(name, ring, near, far):
    size = len(ring)
    lines = ["o " + name] + ["v %.6f %.6f %.6f" % (x, y, z) for y in (near, far) for x, z in ring]
    faces = [range(-2 * size, -size), range(-1, -size - 1, -1)]
    for at in range(size):
        after = (at + 1) % size
        faces.append((after - 2 * size, at - 2 * size, at - size, after - size))
    return "\n".join(lines + ["f " + " ".join(map(str, face)) for face in faces]) + "\n"


def list_for(fin):
    with open("fin.obj", "w") as file:
        file.write(prism("valve", [(-0.2, -0.2), (0.2, -0.2), (0.2, 0.2), (-0.2, 0.2)], 1, 1.4) + fin)
    command = [os.environ["PROGRAM"], "fin.obj", "--find", "valve", "--eye", "0,-4,0.3", "-o", "fin.png"]
    return subprocess.run(command, stdout=subprocess.PIPE, text=True, check=True, timeout=TIME_LIMIT).stdout


def sheet(height_at, thickness):
    half = CORNERS // 2
    line = [(2 * at / half - 1, height_at(at)) for at in range(half)]
    return line + [(x, z + thickness) for x, z in reversed(line)]


printed = list_for(prism("fin", sheet(lambda at: 0.05 * math.sin(at * math.pi / 10), 0.002), 0, 0.1))
assert printed == "cut\t24635\tfin\n", printed
