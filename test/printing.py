#!/usr/bin/env python3
"""Has Chromium print sheets of each size and way, and checks the PDF's pages and their scale."""
import os
import re
import shutil
import subprocess
import sys
import zlib
from pathlib import Path

POINTS_PER_MM = 72 / 25.4
JAR = Path(__file__).resolve().parent.parent / "examples" / "jar.csv"

browser = shutil.which("chromium")
if not browser:
    Path(os.environ["SKIP_FILE"]).write_text("it needs chromium")
    sys.exit()

for size, picture, paper in [
    ("a4", (300, 400), (210, 297)),
    ("a4", (480, 170), (297, 210)),
    ("letter", (300, 400), (215.9, 279.4)),
    ("letter", (480, 170), (279.4, 215.9)),
]:
    Path("outline.svg").write_text('<svg><rect width="%d" height="%d"/></svg>' % picture)
    subprocess.run([os.environ["PROGRAM"], "outline.svg", JAR, "-w", str(picture[0]), "-o", "plan.svg",
                    "--sheets", "sheets.html", "--sheet-size", size], check=True, capture_output=True)

    # Chromium's sandbox doesn't start as root, and it's only given the page that was just made.
    subprocess.run([browser, "--headless", "--no-sandbox", "--disable-gpu", "--user-data-dir=profile",
                    "--print-to-pdf=sheets.pdf", "sheets.html"], check=True, capture_output=True, timeout=120)
    pdf = Path("sheets.pdf").read_bytes()

    boxes = re.findall(rb"/MediaBox \[0 0 (\S+) (\S+)\]", pdf)
    assert len(boxes) == Path("sheets.html").read_text().count("<section>"), "a page takes one sheet"
    for box in boxes:
        assert all(abs(float(points) / POINTS_PER_MM - mm) < 0.2 for points, mm in zip(box, paper)), box

    # A page's first transform is the printer's, and each of the others is within that one.
    for number in re.findall(rb"/Contents (\d+) 0 R", pdf):
        stream = re.search(rb"\n%s 0 obj.*?stream\n(.*?)endstream" % number, pdf, re.S)[1]
        printer, *parts = map(float, re.findall(rb"^(\S+) 0 0 \S+ \S+ \S+ cm", zlib.decompress(stream), re.M))
        assert any(abs(printer * part / POINTS_PER_MM - 1) < 0.0005 for part in parts), "it's at true size"
