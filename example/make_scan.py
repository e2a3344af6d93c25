"""Prints a made-up scan of the stope in plan.json, with points SPACING metres apart.

The hanging wall has a dome of slough that's 4.5 m in radius and 2 m deep, on top of 0.1 m all
over. The footwall broke 0.4 m, but its toe stands 0.5 m short. The ends and the back are flat.
"""
import json
import math
import pathlib
import sys

spacing = float(sys.argv[1]) if len(sys.argv) > 1 else 0.25
plan = json.loads(pathlib.Path(__file__).with_name("plan.json").read_text())
slope = math.hypot(15, 4)

# Each wall's normal, and its depth at a spot that's given in metres along it and up it.
shapes = {
    "Footwall": ((-15 / slope, 0, 4 / slope), lambda u, v: 0.4 if v > slope / 8 else -0.5),
    "Hanging wall": (
        (15 / slope, 0, -4 / slope),
        lambda u, v: 0.1 + max(0, 2 - 2 * ((u - 6) ** 2 + (v - 9) ** 2) / 4.5**2),
    ),
    "South end": ((0, -1, 0), lambda u, v: 0.2),
    "North end": ((0, 1, 0), lambda u, v: 0.35),
    "Back": ((0, 0, 1), lambda u, v: 0.15),
}

print("x,y,z")
for wall in plan["walls"]:
    normal, depth = shapes[wall["name"]]
    origin, along, _, up = wall["corners"]
    width, height = math.dist(origin, along), math.dist(origin, up)
    columns, rows = round(width / spacing), round(height / spacing)
    for column in range(columns):
        for row in range(rows):
            s, t = (column + 0.5) / columns, (row + 0.5) / rows
            beyond = depth(s * width, t * height)
            print("%.4f,%.4f,%.4f" % tuple(
                o + (a - o) * s + (b - o) * t + n * beyond
                for o, a, b, n in zip(origin, along, up, normal)
            ))
