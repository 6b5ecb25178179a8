"""Prints a small tractor as OBJ, in meters, with x forward and z up.

usage: python3 tractor.py [SEGMENTS] > tractor.obj

Round parts get SEGMENTS sides, so a large number makes a large file.
"""
import math
import sys

segments = int(sys.argv[1]) if len(sys.argv) > 1 else 48
point_count = 0


def loft(rings, is_loop=False):
    """Prints a shell that joins rings of points. Its ends are flat, or else joined to each other."""
    global point_count
    size = len(rings[0])

    def index(ring, at):
        return point_count + ring % len(rings) * size + at % size + 1

    lines = ["v %.6f %.6f %.6f" % point for ring in rings for point in ring]
    for ring in range(len(rings) if is_loop else len(rings) - 1):
        for at in range(size):
            corners = index(ring, at), index(ring, at + 1), index(ring + 1, at + 1), index(ring + 1, at)
            lines.append("f %d %d %d %d" % corners)
    if not is_loop:
        lines.append("f " + " ".join(str(index(0, at)) for at in reversed(range(size))))
        lines.append("f " + " ".join(str(index(-1, at)) for at in range(size)))
    print("\n".join(lines))
    point_count += len(rings) * size


def place(axis, along, u, v):
    return {"x": (along, u, v), "y": (v, along, u), "z": (u, v, along)}[axis]


def prism(axis, start, end, outline):
    loft([[place(axis, along, u, v) for u, v in outline] for along in (start, end)])


def box(x0, x1, y0, y1, z0, z1):
    prism("x", x0, x1, [(y0, z0), (y1, z0), (y1, z1), (y0, z1)])


def arc(u, v, radius, start, end, steps):
    angles = (math.radians(start + (end - start) * step / steps) for step in range(steps + 1))
    return [(u + radius * math.cos(angle), v + radius * math.sin(angle)) for angle in angles]


def lathe(axis, u, v, profile, is_loop=False):
    """Turns a profile of (position along the axis, radius) around the axis."""
    circles = [(along, arc(u, v, radius, 0, 360, segments)[:-1]) for along, radius in profile]
    loft([[place(axis, along, *at) for at in circle] for along, circle in circles], is_loop)


def rod(axis, u, v, radius, start, end):
    lathe(axis, u, v, [(start, radius), (end, radius)])


def part(name):
    print("o " + name)


def hood_outline(inset):
    radius = 0.2 - inset
    corners = arc(0.26, 1.42, radius, 0, 90, 12) + arc(-0.26, 1.42, radius, 90, 180, 12)
    return [(0.46 - inset, 0.78)] + corners + [(inset - 0.46, 0.78)]


part("hood")
prism("x", 0.0, 1.75, hood_outline(0) + hood_outline(0.04)[::-1])
part("grille")
prism("x", 1.75, 1.81, hood_outline(0))
for slat in range(7):
    box(1.80, 1.83, -0.34, 0.34, 0.88 + 0.09 * slat, 0.92 + 0.09 * slat)
part("engine")
box(0.2, 1.35, -0.1, 0.28, 0.78, 1.25)
for cylinder in range(4):
    rod("z", 0.37 + 0.27 * cylinder, 0.09, 0.11, 1.2, 1.42)
part("frame")
box(-1.35, 1.85, -0.44, 0.44, 0.56, 0.78)
part("radiator")
box(1.5, 1.64, -0.36, 0.36, 0.78, 1.48)
part("heat-shield")
box(0.15, 1.4, -0.385, -0.36, 0.78, 1.4)
part("air-filter")
rod("x", -0.24, 1.36, 0.1, 0.55, 1.35)
part("valve")
box(0.68, 0.88, -0.22, -0.1, 0.98, 1.12)
lathe("z", 0.78, -0.16, [(1.1, 0.02), (1.17, 0.02), (1.17, 0.055), (1.2, 0.055)])
lathe("x", -0.16, 1.05, [(0.62, 0.055), (0.65, 0.055), (0.65, 0.035), (0.91, 0.035), (0.91, 0.055), (0.94, 0.055)])
rod("y", 1.05, 0.78, 0.04, -0.25, -0.2)
part("oil-pipes")
rod("x", -0.16, 1.05, 0.025, 0.05, 0.62)
rod("x", -0.16, 1.05, 0.025, 0.94, 1.5)
part("fuel-line")
rod("x", -0.31, 1.16, 0.022, 0.02, 1.48)
part("exhaust")
lathe("z", 0.25, 0.25, [(1.25, 0.035), (1.7, 0.035), (1.73, 0.07), (2.1, 0.07), (2.13, 0.035), (2.35, 0.035)])
part("cab")
box(-0.1, 0.0, -0.5, 0.5, 0.78, 1.68)
box(-1.4, 0.08, -0.58, 0.58, 2.35, 2.43)
for y in (-0.5, 0.44):
    box(-0.08, -0.02, y, y + 0.06, 1.68, 2.35)
    box(-1.33, -1.27, y, y + 0.06, 0.78, 2.35)
part("seat")
prism("y", -0.27, 0.27, [(0.78, -1.1), (1.75, -1.2), (1.75, -1.08), (1.2, -1.0), (1.2, -0.58), (0.78, -0.65)])

for x, radius, width in ((-0.85, 0.75, 0.2), (1.45, 0.44, 0.13)):
    part("axles")
    rod("y", radius, x, 0.06, -0.66, 0.66)
    for y in (0.78, -0.78):
        part("tires")
        lathe("y", radius, x, arc(y, radius - width, width, 360, 0, segments)[:-1], is_loop=True)
        part("wheels")
        rod("y", radius, x, radius - 1.8 * width, y - 0.06, y + 0.06)
        rod("y", radius, x, 0.09, y - 0.12, y + 0.12)
