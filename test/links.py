#!/usr/bin/env python3
"""Checks that the built program, $PROGRAM, won't write to a mesh by way of a link."""
import os
import subprocess

SOLID = "v 0 0 0\nv 1 0 0\nv 0 1 0\nv 0 0 1\nf 1 3 2\nf 1 2 4\nf 2 3 4\nf 1 4 3\n"

# A name that ends in .obj would be refused for that alone.
for name in ("valve.obj", "lid.txt"):
    with open(name, "w") as file:
        file.write(SOLID)
os.symlink("lid.txt", "soft.txt")
os.link("lid.txt", "hard.txt")
os.symlink(".", "here")

for mesh, out in [
    ("lid.txt", "soft.txt"),
    ("soft.txt", "lid.txt"),
    ("lid.txt", "hard.txt"),
    ("lid.txt", "here/lid.txt"),
]:
    command = [os.environ["PROGRAM"], "valve.obj", mesh, "--find", "valve", "--eye", "3,4,5", "-o", out]
    ended = subprocess.run(command, capture_output=True, text=True)
    assert (ended.returncode, ended.stderr) == (2, f"cutaway: the picture would overwrite {mesh}\n"), ended
    assert open(mesh).read() == open(out).read() == SOLID
