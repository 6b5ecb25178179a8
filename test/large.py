#!/usr/bin/env python3
"""Runs the built program, $PROGRAM, on two million triangles at the largest picture size."""
import os
import subprocess
import sys
import zlib

generator = os.path.join(os.path.dirname(os.path.abspath(__file__)), "..", "examples", "tractor.py")
with open("tractor.obj", "w") as file:
    subprocess.run([sys.executable, generator, "500"], stdout=file, check=True)

command = [os.environ["PROGRAM"], "tractor.obj", "--find", "valve", "--eye", "2.6,-4.2,2.5"]
command += ["--uncuttable", "fuel-line", "--width", "8192", "--height", "8192", "-o", "out.png"]
printed = subprocess.run(command, stdout=subprocess.PIPE, text=True, check=True).stdout
assert printed.split()[::2] == ["cut", "hood"], printed

stride = 1 + 3 * 8192
pixels = zlib.decompress(open("out.png", "rb").read()[41:-16])
assert len(pixels) == 8192 * stride
red, green, blue = pixels[4096 * stride + 1 + 3 * 4096:][:3]
assert red > green > blue + 30, "the middle of the picture isn't the valve's amber"

ended = subprocess.run(command + ["--steps"], capture_output=True, text=True, check=True)
names = [line.split("\t")[-1] for line in ended.stdout.splitlines()]
assert names == ["hood", "valve", "hood", "heat-shield", "fuel-line", "oil-pipes"], ended
assert ended.stderr == "", ended

ended = subprocess.run(command + ["--steps", "--without", "hood"], capture_output=True, text=True, check=True)
names = [line.split("\t")[-1] for line in ended.stdout.splitlines()]
assert names[-4:] == ["valve", "heat-shield", "fuel-line", "oil-pipes"] and "hood" not in names, ended
assert ended.stderr == "", ended
