#!/usr/bin/env python3
"""Runs the built program, $PROGRAM, on the sample tractor, and reads its PNGs with Python's zlib."""
import itertools
import math
import os
import struct
import subprocess
import sys
import zlib

GENERATOR = os.path.join(os.path.dirname(os.path.abspath(__file__)), "..", "examples", "tractor.py")
VIEW = ["--find", "valve", "--eye", "2.6,-4.2,2.5", "--look-at", "0.3,0,1.05"]


def make_tractor(path, segments):
    with open(path, "w") as file:
        subprocess.run([sys.executable, GENERATOR, str(segments)], stdout=file, check=True)


def cutaway(*arguments):
    """Returns the list as (fate, name) pairs, and the picture's scanlines."""
    command = [os.environ["PROGRAM"], *arguments, "-o", "out.png"]
    printed = subprocess.run(command, stdout=subprocess.PIPE, text=True, check=True).stdout
    return [tuple(line.split("\t")[::2]) for line in printed.splitlines()], read_png("out.png")


def read_png(path):
    data = open(path, "rb").read()
    assert data[:8] == b"\x89PNG\r\n\x1a\n"
    chunks, at = {}, 8
    while at < len(data):
        end = at + 8 + int.from_bytes(data[at:at + 4], "big")
        assert zlib.crc32(data[at + 4:end]) == int.from_bytes(data[end:end + 4], "big")
        chunks[data[at + 4:at + 8]] = data[at + 8:end]
        at = end + 4
    assert list(chunks) == [b"IHDR", b"IDAT", b"IEND"]
    width, height = struct.unpack(">II", chunks[b"IHDR"][:8])
    pixels, stride = zlib.decompress(chunks[b"IDAT"]), 1 + 3 * width
    assert len(pixels) == height * stride
    return [pixels[row * stride + 1:(row + 1) * stride] for row in range(height)]


def amber_pixels(lines):
    return {
        (column, row)
        for row, line in enumerate(lines)
        for column, (red, green, blue) in enumerate(zip(line[0::3], line[1::3], line[2::3]))
        if red > green > blue + 30
    }


def keep_faces_of(name, source, target):
    """Keeps the earlier parts' points too, so that the faces have the same numbers."""
    is_kept = False
    with open(source) as lines, open(target, "w") as file:
        for line in lines:
            if line.startswith("o "):
                if is_kept:
                    return
                is_kept = line == f"o {name}\n"
            if is_kept or line.startswith("v "):
                file.write(line)


def marks(before, after):
    """Groups the pixels that differ into pieces that touch, or all but touch."""
    changed = {
        (column, row)
        for row, (old, new) in enumerate(zip(before, after)) if old != new
        for column in range(len(old) // 3) if old[3 * column:][:3] != new[3 * column:][:3]
    }
    pieces = []
    while changed:
        piece = [changed.pop()]
        for column, row in piece:
            near = changed & set(itertools.product(range(column - 3, column + 4), range(row - 3, row + 4)))
            changed -= near
            piece += near
        pieces.append(piece)
    return pieces


def run_steps(*arguments):
    """Returns the lines that --steps adds, as lists of fields. Every part has to get its balloon."""
    command = [os.environ["PROGRAM"], "tractor.obj", *arguments, "--steps", "-o", "out.png"]
    ended = subprocess.run(command, capture_output=True, text=True, check=True)
    assert ended.stderr == "", ended
    return [line.split("\t") for line in ended.stdout.splitlines() if line.startswith(("sight", "step"))]


make_tractor("tractor.obj", 48)
keep_faces_of("valve", "tractor.obj", "valve.obj")
listed, alone = cutaway("valve.obj", *VIEW)
silhouette = amber_pixels(alone)
assert listed == [] and len(silhouette) > 4000, (listed, len(silhouette))

listed, picture = cutaway("tractor.obj", *VIEW)
assert listed == [("cut", "hood")], listed
assert amber_pixels(picture) == silhouette

# Left of the window, the fuel line is under the hood, and its upper border runs down to the right.
_, outlined = cutaway("tractor.obj", *VIEW, "--uncuttable", "fuel-line")
is_drawn = []
for column in range(680, 800):
    row, red = round(571 + (column - 665) * 0.155), 3 * column
    is_drawn.append(any(outlined[near][red] != picture[near][red] for near in range(row - 4, row + 5)))
runs = [len(list(run)) for _, run in itertools.groupby(is_drawn)][1:-1]
assert len(runs) >= 8 and all(4 <= run <= 12 for run in runs), runs

listed, picture = cutaway("tractor.obj", *VIEW, "--uncuttable", "hood", "--uncuttable", "fuel-line")
assert listed == [("outlined", "hood"), ("cut", "heat-shield"), ("cut", "air-filter")], listed
assert amber_pixels(picture) == silhouette

listed, _ = cutaway("tractor.obj", *VIEW, "--uncuttable", "fuel-line", "--list-hidden")
in_the_way = [("cut", name) for name in ("hood", "heat-shield", "air-filter", "oil-pipes")]
assert listed == in_the_way + [("outlined", "fuel-line")], listed

# README.md's example has four balloons with their lines, none of which touches another.
lines = run_steps(*VIEW, "--uncuttable", "fuel-line")
assert lines[0] == ["sight", str(len(silhouette)), "0", "valve"], lines
expected = [("1", "0", "hood"), ("2", "75", "heat-shield"), ("3", "97", "fuel-line"), ("4", "100", "oil-pipes")]
assert [(step, percent, name) for _, step, _, percent, name in lines[1:]] == expected, lines
numbered = read_png("out.png")
assert amber_pixels(numbered) == silhouette
pieces = marks(outlined, numbered)
assert len(pieces) == 4, [len(piece) for piece in pieces]
for piece in pieces:
    white = [(column, row) for column, row in piece if numbered[row][3 * column:][:3] == b"\xff\xff\xff"]
    assert 500 < len(white) < 800 and all(math.dist(pixel, (950, 620)) < 220 for pixel in white)
assert run_steps(*VIEW, "--uncuttable", "hood", "--taper", "60") == lines

# With the hood off, the steps start again from 1.
lines = run_steps(*VIEW, "--uncuttable", "fuel-line", "--without", "hood")
expected = [("1", "75", "heat-shield"), ("2", "97", "fuel-line"), ("3", "100", "oil-pipes")]
assert [(step, percent, name) for _, step, _, percent, name in lines[1:]] == expected, lines
assert amber_pixels(read_png("out.png")) == silhouette
assert cutaway("tractor.obj", *VIEW, "--without", "*") == ([], alone)

# Zoomed in, the steps leave out the fuel line, which hides some of the valve that's out of the picture.
command = [os.environ["PROGRAM"], "tractor.obj", *VIEW[:4], "--steps", "-o", "out.png"]
command += ["--fov", "10", "--look-at", "0.78,-0.16,0.6"]
ended = subprocess.run(command, capture_output=True, text=True, check=True)
assert "fuel-line" not in ended.stdout, ended
assert ended.stderr == "cutaway: valve runs out of the picture, so the steps count only what's in it\n", ended

# From the far side, the engine is in the way and the tires aren't.
names = [line[-1] for line in run_steps("--find", "valve", "--eye", "2.6,4.2,2.5")]
assert "engine" in names and "tires" not in names, names

# At that example's distance, every part gets its balloon from any side.
for turn in range(30):
    height = 1 - (2 * turn + 1) / 30
    across, angle = math.sqrt(1 - height * height), turn * 2.39996
    eye = (0.3 + 5 * across * math.cos(angle), 5 * across * math.sin(angle), 1.05 + 5 * height)
    uncuttable = ["--uncuttable", ("fuel-line", "hood", "valve")[turn % 3]]
    run_steps("--find", "valve", "--eye", "%f,%f,%f" % eye, "--look-at", "0.3,0,1.05", *uncuttable)

# A list that doesn't fit on the disk is reported. Not every system has this device.
if os.path.exists("/dev/full"):
    with open("/dev/full", "w") as full:
        command = [os.environ["PROGRAM"], "tractor.obj", *VIEW, "-o", "out.png"]
        ended = subprocess.run(command, stdout=full, stderr=subprocess.PIPE, text=True)
    assert ended.returncode == 3 and ended.stderr.startswith("cutaway: the list is incomplete"), ended
