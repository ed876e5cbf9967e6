#!/usr/bin/env python3
"""Runs the command that README.md gives a newcomer, and checks each rule on the plan that it saves.

The hare's true curves and the jar are read here, so nothing relies on the program's own reading.
"""
import csv
import math
import os
import re
import subprocess
import textwrap
from collections import Counter, namedtuple
from itertools import combinations
from pathlib import Path
from xml.etree import ElementTree

SVG = "{http://www.w3.org/2000/svg}"
PROJECT = Path(__file__).resolve().parent.parent

# A point is a complex number. `kind` is a diameter and a color.
Button = namedtuple("Button", "number center radius kind stage")


def bezier(points, t):
    while len(points) > 1:
        points = [a + (b - a) * t for a, b in zip(points, points[1:])]
    return points[0]


def loops_of(drawing):
    """The outline and the eye, as points that are under 0.3 mm apart on the finished picture."""
    outline, eye, _ = ElementTree.parse(drawing).find(f"{SVG}path").get("d").split("Z")
    points = []
    for command, arguments in re.findall(r"([A-Za-z])([^A-Za-z]*)", outline):
        numbers = list(map(float, arguments.split()))
        curve = points[-1:] + [complex(*pair) for pair in zip(numbers[::2], numbers[1::2])]
        assert command in "MLQC"
        points += [bezier(curve, step / 1000) for step in range(1, 1001)]

    left, y, across, down = map(float, re.findall(r"[\d.]+", eye)[:4])
    angles = [math.tau * step / 400 for step in range(400)]
    rim = [complex(left + across * (1 + math.cos(a)), y + down * math.sin(a)) for a in angles]
    return points, rim


def crossings(loops, y):
    return [a.real + (b - a).real * (y - a.imag) / (b - a).imag
            for loop in loops for a, b in zip(loop, loop[1:] + loop[:1])
            if (a.imag > y) != (b.imag > y)]


def grid_near(center, reach):
    """The points of a 1 mm grid that are within reach."""
    return {point for x in range(int(center.real - reach), int(center.real + reach) + 1)
            for y in range(int(center.imag - reach), int(center.imag + reach) + 1)
            if abs((point := complex(x, y)) - center) < reach}


# Only the folder that the plan goes to is changed.
readme = (PROJECT / "README.md").read_text()
example = re.search(r"^ +tmp/main (\S+) (\S+) --width (\d+) -o \S+$", readme, re.M)
drawing, jar_file, width = example.groups()
plan_file = Path("plan.svg").resolve()
command = [os.environ["PROGRAM"], drawing, jar_file, "--width", width, "-o", plan_file]
run = subprocess.run(command, cwd=PROJECT, check=True, capture_output=True, text=True)
assert run.stderr == "" and "Try" not in run.stdout, "the example's jar should suit its width"
assert f"\n\n{textwrap.indent(run.stdout, '    ')}\n" in readme, "README.md should show what it prints"

loops = loops_of(PROJECT / drawing)
origin = complex(min(point.real for point in loops[0]), min(point.imag for point in loops[0]))
scale = int(width) / max((point - origin).real for point in loops[0])
loops = [[(point - origin) * scale for point in loop] for loop in loops]
walls = loops[0] + loops[1]

with open(PROJECT / jar_file) as file:
    rows = list(csv.DictReader(file))
jar = {(float(row["diameter"]), row["color"]): int(row["count"]) for row in rows}
color_of = {row["paint"]: row["color"] for row in rows if row["paint"]}

page = ElementTree.parse(plan_file)
buttons = []
for group in page.find(f"{SVG}g[@id='buttons']"):
    face = group.find(f"{SVG}circle")
    radius = float(face.get("r"))
    buttons.append(Button(
        number=int(group.find(f"{SVG}text").text),
        center=complex(*map(float, re.findall(r"[\d.]+", group.get("transform")))),
        radius=radius,
        kind=(radius * 2, color_of[face.get("fill")]),
        stage=group.find(f"{SVG}title").text.split(", ")[-1],
    ))

# 1. No two buttons overlap.
pairs = [(a, b, abs(a.center - b.center) - a.radius - b.radius)
         for a, b in combinations(buttons, 2)]
assert all(gap >= 0 for _, _, gap in pairs)

# 2. Every button is inside the outline, and off the eye.
inside = set()
for y in range(int(max(point.imag for point in walls)) + 1):
    xs = sorted(crossings(loops, y))
    for left, right in zip(xs[::2], xs[1::2]):
        inside.update(complex(x, y) for x in range(math.ceil(left), math.ceil(right)))
for button in buttons:
    assert min(abs(point - button.center) for point in walls) >= button.radius, button
    assert grid_near(button.center, button.radius) <= inside, button

# 3. The printed list, the picture and the jar agree.
used = Counter(button.kind for button in buttons)
total = sum(jar.values())
assert all(used[kind] <= jar[kind] for kind in used)
assert [line.split() for line in run.stdout.splitlines()[1:len(jar) + 2]] == [
    *([f"{size:g}", color, str(had), str(used[size, color]), str(had - used[size, color])]
      for (size, color), had in jar.items()),
    ["total", str(total), str(len(buttons)), str(total - len(buttons))],
]

# 4. The narrow parts picked every button of the ears and the feet, and none of the belly's. These
# boxes are in the drawing's own units.
for left, top, right, bottom, is_narrow in [
    (90, 0, 150, 135, True),      # the upright ear
    (160, 20, 250, 140, True),    # the slanted ear
    (80, 420, 160, 510, True),    # the front leg
    (180, 475, 240, 510, True),   # the hind foot
    (120, 240, 340, 380, False),  # the belly
]:
    in_box = [button for button in buttons for at in [button.center / scale + origin]
              if left < at.real < right and top < at.imag < bottom]
    assert len(in_box) >= 5
    assert all((button.stage == "narrow parts") == is_narrow for button in in_box), in_box

# 5. No leftover button fits a gap, with the 0.05 mm and the 2% to spare that NOTES.md allows.
smallest_left = min(size for (size, color), had in jar.items() if used[size, color] < had)
needed = (smallest_left / 2 + 0.05) * 1.02
free = inside.difference(*(grid_near(point, needed) for point in walls),
                         *(grid_near(button.center, button.radius + needed) for button in buttons))
assert not free, free

# 6. Every color is within 60 mm of every button. By chance, a fifth of the pairs that touch would
# be alike.
for button in buttons:
    near = {other.kind[1] for other in buttons if abs(other.center - button.center) < 60}
    assert near == set(color_of.values()), button
are_alike = [a.kind[1] == b.kind[1] for a, b, gap in pairs if gap < 1]
assert sum(are_alike) * 50 < len(are_alike)

# 7. Each button has its own number, the key lists it under its kind, and a unit is a millimeter.
assert [button.number for button in buttons] == list(range(1, len(buttons) + 1))
assert [" ".join(entry.itertext()) for entry in page.find(f"{SVG}g[@id='key']")] == [
    f"{size:g} mm {color}: use {used[size, color]}, {had - used[size, color]} left "
    + ", ".join(str(button.number) for button in buttons if button.kind == (size, color))
    for (size, color), had in jar.items() if used[size, color]
]
root = page.getroot()
_, _, page_width, page_height = root.get("viewBox").split()
assert (root.get("width"), root.get("height")) == (f"{page_width}mm", f"{page_height}mm")
