#!/usr/bin/env python3
"""Runs the built program on a 25 m stope with 6 m of muck and three cross-cuts in its footwall.

It's scanned every 5 cm, which makes 760,000 points, in a grid with large coordinates.
"""
import json
import os
import subprocess

EAST, NORTH, UP = 512_000, 7_654_000, 1240
WIDTH, LENGTH, HEIGHT, MUCK = 8, 30, 25, 6
CROSS_CUTS = [5, 15, 25]  # How far along each is. They're 4 m square, and 15 m up.


def place(x, y, z):
    return [EAST + x, NORTH + y, UP + z]


def steps(metres):
    return [(i + 0.5) * 0.05 for i in range(metres * 20)]


def side(name, x, outward):
    spots = [(0, 0), (LENGTH, 0), (LENGTH, HEIGHT), (0, HEIGHT)]
    corners = [place(x, y, z) for y, z in spots]
    return {"name": name, "design": "A", "outward": [outward, 0, 0], "corners": corners}


def scanned_points():
    for y in steps(LENGTH):
        is_by_cross_cut = any(abs(y - middle) < 2 for middle in CROSS_CUTS)
        for z in steps(HEIGHT - MUCK):
            yield WIDTH + 0.6, y, MUCK + z
            if not (is_by_cross_cut and 15 < MUCK + z < 19):
                yield -0.2, y, MUCK + z
        yield from ((x, y, MUCK) for x in steps(WIDTH))
    for middle in CROSS_CUTS:
        for x in steps(12):
            for run in steps(4):
                yield from [(-x, middle - 2 + run, 15), (-x, middle - 2 + run, 19)]
                yield from [(-x, middle - 2, 15 + run), (-x, middle + 2, 15 + run)]


def table_rows(plan):
    with open("plan.json", "w") as file:
        json.dump(plan, file)
    command = [os.environ["PROGRAM"], "--dry-run", "plan.json", "scan.csv"]
    report = subprocess.run(command, check=True, stdout=subprocess.PIPE, text=True).stdout
    print(report)
    return [" ".join(line.split()) for line in report.splitlines()[-2:]]


with open("scan.csv", "w") as file:
    file.writelines("%.3f,%.3f,%.3f\n" % tuple(place(*point)) for point in scanned_points())

plan = {
    "stope": "S",
    "sender": "survey@mine.example",
    "designs": [{"name": "A", "limit": 0.5}],
    "bosses": [],
    "walls": [side("Footwall", 0, -1), side("Hanging wall", WIDTH, 1)],
    "muck": [place(0, 0, MUCK), place(WIDTH, 0, MUCK), place(0, LENGTH, MUCK)],
    "drives": [
        {"name": f"X{y}", "from": place(-12, y, 15), "to": place(0, y, 15), "width": 4, "height": 4}
        for y in CROSS_CUTS
    ],
}

# The muck hides 6.5 m of each wall's 25, and the cross-cuts 3 * 5 * 5 m2 of the footwall's 750.
assert table_rows(plan) == [
    "Hanging wall OVER LIMIT 0.600 0.500 74% 26% A",
    "Footwall within limit 0.200 0.500 64% 36% A",
]
