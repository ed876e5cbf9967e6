#!/usr/bin/env python3
"""Checks saved sheets against the saved plan: the hare's, and the most that are allowed.

Then checks the sheets that --skip-blank saves against those that are saved without it.
"""
import os
import re
import subprocess
from collections import Counter
from decimal import Decimal
from functools import partial
from pathlib import Path
from xml.etree import ElementTree

SVG = "{http://www.w3.org/2000/svg}"
EXAMPLES = Path(__file__).resolve().parent.parent / "examples"


def numbers_in(text):
    return [Decimal(number) for number in re.findall(r"[\d.]+", text)]


def buttons_in(group):
    """Each number's center, radius, paint and name."""
    return {int(button.find(f"{SVG}text").text): (
        *numbers_in(button.get("transform")),
        Decimal(button.find(f"{SVG}circle").get("r")),
        button.find(f"{SVG}circle").get("fill"),
        re.fullmatch(r"\d+: (.*), .*", button.find(f"{SVG}title").text)[1],
    ) for button in group}


def lists_in(pages):
    """Each sheet's entries, as a name, a count and the numbers."""
    lists = []
    for page in pages:
        for line in page.findall(f"{SVG}text"):
            if re.fullmatch(r"Sheet \d+: .*", line.text):
                lists.append([])
            elif entry := re.fullmatch(r"(.*): use (\d+)", line.text):
                lists[-1].append((entry[1], int(entry[2]), []))
            elif line.text[0].isdigit():
                lists[-1][-1][2].extend(map(int, numbers_in(line.text)))
    return lists


def run_program(outline, jar, width, *options):
    command = [os.environ["PROGRAM"], outline, jar, "--width", width, *options]
    return subprocess.run(command, check=True, capture_output=True, text=True).stdout.splitlines()


def pages_in(source):
    return [ElementTree.fromstring(page) for page in re.findall(r"<section>(.*?)</section>", source, re.S)]


def check(outline, jar, width):
    """Returns the two lines that the printed list gains."""
    run = partial(run_program, outline, jar, width)
    listing = run("-o", "plan.svg", "--sheets", "sheets.html")
    assert listing[:-2] == run("-o", "plain.svg")
    assert Path("plan.svg").read_bytes() == Path("plain.svg").read_bytes()
    plan = buttons_in(ElementTree.parse("plan.svg").find(f"{SVG}g[@id='buttons']"))

    source = Path("sheets.html").read_text()
    assert not re.search(r"href|src=|url\(|@import|<script", source), "it's self-contained"
    pages = pages_in(source)
    windows = [window for page in pages for window in page.findall(f"{SVG}svg")]
    lists = lists_in(pages[len(windows):])
    assert len(lists) == len(windows)

    counted, totals = set(), Counter()
    for window, entries in zip(windows, lists):
        left, top, across, down = numbers_in(window.get("viewBox"))
        shown = buttons_in(window.find(f"{SVG}g[@class='buttons']"))
        assert all(button == plan[number] for number, button in shown.items())
        whole = {number for number, (x, y, radius, *_) in shown.items()
                 if left + radius <= x <= left + across - radius and top + radius <= y <= top + down - radius}
        assert sorted(number for *_, numbers in entries for number in numbers) == sorted(whole - counted)
        counted |= whole
        for name, count, numbers in entries:
            assert count == len(numbers) and all(plan[number][-1] == name for number in numbers)
            totals[name] += count

    assert counted == set(plan)
    rows = [line.split() for line in listing[1:listing.index("") - 1]]
    assert totals == Counter({f"{size} mm {color}": int(used) for size, color, _, used, _ in rows})
    assert numbers_in(listing[-1].rstrip(".")) == [sum(entry[1] for entry in entries) for entries in lists]
    return listing[-2:]


def sheets_in(file):
    """Each sheet's title, window, neighbors and list, by its number."""
    source = Path(file).read_text()
    pages = pages_in(source)
    cuts = [page for page in pages if page.find(f"{SVG}svg") is not None]
    numbers, lists = re.findall(r">Sheet (\d+): ", source), lists_in(pages[len(cuts):])
    assert len(cuts) == len(numbers) == len(lists)

    sheets = {}
    for page, number, entries in zip(cuts, numbers, lists):
        title, neighbors, _ = (line.text or "" for line in page.findall(f"{SVG}text"))
        window = ElementTree.tostring(page.find(f"{SVG}svg"))
        sheets[int(number)] = (title, window, re.findall(r"(\w+): sheet (\d+)", neighbors), entries)
    return sheets


def check_skipping(*arguments):
    """Returns the last three lines that are printed with --skip-blank."""
    whole_listing = run_program(*arguments, "-o", "plain.svg", "--sheets", "whole.html")
    listing = run_program(*arguments, "-o", "plan.svg", "--sheets", "sheets.html", "--skip-blank")
    assert Path("plan.svg").read_bytes() == Path("plain.svg").read_bytes()

    whole, saved = sheets_in("whole.html"), sheets_in("sheets.html")
    missing = [str(number) for number in whole if number not in saved]
    assert listing == [*whole_listing, f"Sheets left out: {', '.join(missing) or 'none'}."]
    map_page = pages_in(Path("sheets.html").read_text())[len(saved)]
    assert len(map_page.findall(f".//{SVG}path[@class='cross']")) == len(missing)
    assert list(saved) == sorted(saved)
    for number, (title, window, neighbors, entries) in whole.items():
        if number in saved:
            assert saved[number] == (title, window, [side for side in neighbors if side[1] not in missing], entries)
        else:
            assert not entries
    return listing[-3:]


assert check(EXAMPLES / "hare.svg", EXAMPLES / "jar.csv", "360") == [
    "Sheets: 3 across, 2 down, A4 upright, overlap 28 mm.",
    "Buttons by sheet: 175, 23, 0, 118, 160, 4.",
]

Path("wall.svg").write_text('<svg><rect width="1000" height="3340"/></svg>')
Path("wall.csv").write_text("diameter,color,count\n100,gold,40\n20,red,2000\n12.25,navy,6000\n")
assert check("wall.svg", "wall.csv", "1000")[0] == "Sheets: 10 across, 20 down, A4 upright, overlap 100 mm."

assert check_skipping(EXAMPLES / "hare.svg", EXAMPLES / "jar.csv", "360") == [
    "Sheets: 3 across, 2 down, A4 upright, overlap 28 mm.",
    "Buttons by sheet: 175, 23, 0, 118, 160, 4.",
    "Sheets left out: 3.",
]
assert check_skipping(EXAMPLES / "hare.svg", EXAMPLES / "jar.csv", "360", "--sheet-size", "letter") == [
    "Sheets: 2 across, 2 down, Letter upright, overlap 28 mm.",
    "Buttons by sheet: 165, 11, 139, 165.",
    "Sheets left out: none.",
]

# A frame on 200 sheets has buttons on the 56 around its edge.
Path("frame.svg").write_text('<svg><rect width="1720" height="4860"/><rect x="50" y="50" width="1620" height="4760"/></svg>')
Path("frame.csv").write_text("diameter,color,count\n20,red,2000\n")
cutting, _, left_out = check_skipping("frame.svg", "frame.csv", "1720")
assert cutting == "Sheets: 10 across, 20 down, A4 upright, overlap 20 mm."
assert numbers_in(left_out.rstrip(".")) == [10 * row + column for row in range(1, 19) for column in range(2, 10)]
