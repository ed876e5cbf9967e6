#!/usr/bin/env python3
"""Packs a wreath 2 m wide, and checks the saved plan against its true circles and the jar."""
import math
import os
import subprocess
from collections import Counter, defaultdict
from xml.etree import ElementTree

SVG = "{http://www.w3.org/2000/svg}"
PAINTS = {"#ff0000": "red", "#000080": "navy", "#ffd700": "gold"}
JAR = {(size, color): count for size, count in [(8, 3000), (12.5, 1500), (20, 600), (30, 100)]
       for color in PAINTS.values()}

# The hole is off center, which leaves a strip 20 mm wide on its right.
with open("wreath.svg", "w") as file:
    file.write('<svg><circle r="100"/><circle cx="38" r="60"/></svg>')
with open("jar.csv", "w") as file:
    file.write("diameter,color,count\n")
    file.writelines(f"{size},{color},{count}\n" for (size, color), count in JAR.items())

command = [os.environ["PROGRAM"], "wreath.svg", "jar.csv", "--width", "2000", "-o", "plan.svg"]
listing = subprocess.run(command, check=True, capture_output=True, text=True).stdout

buttons = ElementTree.parse("plan.svg").find(f"{SVG}g[@id='buttons']")
assert len(buttons) > 10_000
used, cells = Counter(), defaultdict(list)
for number, button in enumerate(buttons, 1):
    assert button.find(f"{SVG}text").text == str(number)
    center = tuple(map(float, button.get("transform")[len("translate("):-1].split()))
    face = button.find(f"{SVG}circle")
    radius = float(face.get("r"))
    used[radius * 2, PAINTS[face.get("fill")]] += 1

    assert math.dist(center, (1000, 1000)) + radius <= 1000, f"{number} crosses the outline"
    assert math.dist(center, (1380, 1000)) - radius >= 600, f"{number} is over the hole"
    column, row = int(center[0] // 30), int(center[1] // 30)
    for x in range(column - 1, column + 2):
        for y in range(row - 1, row + 2):
            for other, other_radius in cells[x, y]:
                assert math.dist(center, other) >= radius + other_radius, f"{number} overlaps"
    cells[column, row].append((center, radius))

rows = [line.split() for line in listing.splitlines()[1:len(JAR) + 1]]
listed = {(float(size), color): tuple(map(int, counts)) for size, color, *counts in rows}
assert listed == {kind: (had, used[kind], had - used[kind]) for kind, had in JAR.items()}
assert all(used[kind] <= JAR[kind] for kind in used)
