#!/usr/bin/env python3
"""Checks saved sheets against the saved plan: the hare's, and the most that are allowed."""
import os
import re
import subprocess
from collections import Counter
from decimal import Decimal
from pathlib import Path
from xml.etree import ElementTree

SVG = "{http://www.w3.org/2000/svg}"
EXAMPLES = Path(__file__).resolve().parent.parent / "examples"


def numbers_in(text):
    return [Decimal(number) for number in re.findall(r"[\d.]+", text)]


def buttons_in(group):
    """Each number's center, radius, paint and name."""
    return {int(button.find(f"{SVG}text").text): (
        *numbers_in(button.get("transform")),
        Decimal(button.find(f"{SVG}circle").get("r")),
        button.find(f"{SVG}circle").get("fill"),
        re.fullmatch(r"\d+: (.*), .*", button.find(f"{SVG}title").text)[1],
    ) for button in group}


def lists_in(pages):
    """Each sheet's entries, as a name, a count and the numbers."""
    lists = []
    for page in pages:
        for line in page.findall(f"{SVG}text"):
            if re.fullmatch(r"Sheet \d+: .*", line.text):
                lists.append([])
            elif entry := re.fullmatch(r"(.*): use (\d+)", line.text):
                lists[-1].append((entry[1], int(entry[2]), []))
            elif line.text[0].isdigit():
                lists[-1][-1][2].extend(map(int, numbers_in(line.text)))
    return lists


def check(outline, jar, width):
    """Returns the two lines that the printed list gains."""
    def run(*options):
        command = [os.environ["PROGRAM"], outline, jar, "--width", width, *options]
        return subprocess.run(command, check=True, capture_output=True, text=True).stdout.splitlines()

    listing = run("-o", "plan.svg", "--sheets", "sheets.html")
    assert listing[:-2] == run("-o", "plain.svg")
    assert Path("plan.svg").read_bytes() == Path("plain.svg").read_bytes()
    plan = buttons_in(ElementTree.parse("plan.svg").find(f"{SVG}g[@id='buttons']"))

    source = Path("sheets.html").read_text()
    assert not re.search(r"href|src=|url\(|@import|<script", source), "it's self-contained"
    pages = [ElementTree.fromstring(page) for page in re.findall(r"<section>(.*?)</section>", source, re.S)]
    windows = [window for page in pages for window in page.findall(f"{SVG}svg")]
    lists = lists_in(pages[len(windows):])
    assert len(lists) == len(windows)

    counted, totals = set(), Counter()
    for window, entries in zip(windows, lists):
        left, top, across, down = numbers_in(window.get("viewBox"))
        shown = buttons_in(window.find(f"{SVG}g[@class='buttons']"))
        assert all(button == plan[number] for number, button in shown.items())
        whole = {number for number, (x, y, radius, *_) in shown.items()
                 if left + radius <= x <= left + across - radius and top + radius <= y <= top + down - radius}
        assert sorted(number for *_, numbers in entries for number in numbers) == sorted(whole - counted)
        counted |= whole
        for name, count, numbers in entries:
            assert count == len(numbers) and all(plan[number][-1] == name for number in numbers)
            totals[name] += count

    assert counted == set(plan)
    rows = [line.split() for line in listing[1:listing.index("") - 1]]
    assert totals == Counter({f"{size} mm {color}": int(used) for size, color, _, used, _ in rows})
    assert numbers_in(listing[-1].rstrip(".")) == [sum(entry[1] for entry in entries) for entries in lists]
    return listing[-2:]


assert check(EXAMPLES / "hare.svg", EXAMPLES / "jar.csv", "360") == [
    "Sheets: 3 across, 2 down, A4 upright, overlap 28 mm.",
    "Buttons by sheet: 175, 23, 0, 118, 160, 4.",
]

Path("wall.svg").write_text('<svg><rect width="1000" height="3340"/></svg>')
Path("wall.csv").write_text("diameter,color,count\n100,gold,40\n20,red,2000\n12.25,navy,6000\n")
assert check("wall.svg", "wall.csv", "1000")[0] == "Sheets: 10 across, 20 down, A4 upright, overlap 100 mm."
