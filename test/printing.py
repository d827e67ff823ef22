#!/usr/bin/env python3
# Prints the pictures that $PROGRAM saves from Chromium, and measures them in the PDFs.
import re
import sys
import zlib

from chromium import new_tab, save_pictures

PAPERS = {"A4": (8.27, 11.69), "US Letter": (8.5, 11)}  # in inches
MARGINS = {"the usual margins": 0.4, "no margins": 0}
SLACK = 2  # in points, since Chromium rounds the paper and its margins to whole pixels


def printed_area(pdf, width, height):
    """Where the picture's background is painted: left, bottom, right and top, in points."""
    first_sheet = re.search(rb"/Contents (\d+) ", pdf)[1]
    stream = re.search(rb"\n%b 0 obj.*?stream\n(.*?)\nendstream" % first_sheet, pdf, re.DOTALL)[1]
    across, up, x, y, saved = 1, 1, 0, 0, []
    for line in zlib.decompress(stream).decode().splitlines():
        if line == "q":
            saved.append((across, up, x, y))
        elif line == "Q":
            across, up, x, y = saved.pop()
        elif line.endswith(" cm"):
            a, b, c, d, e, f = map(float, line.split()[:6])
            assert b == c == 0, "the picture is turned"
            across, up, x, y = across * a, up * d, x + across * e, y + up * f
        elif line == f"0 0 {width} {height} re":
            return x, y + up * height, x + across * width, y
    sys.exit("the picture isn't in the PDF")


def faults_in(pdf, width, height, paper, margin):
    sheets = re.findall(rb"/MediaBox \[0 0 (\S+) (\S+)\]", pdf)
    if len(sheets) != 1:
        yield f"takes {len(sheets)} sheets"
    if any(abs(float(found) - 72 * asked) > SLACK for found, asked in zip(sheets[0], paper)):
        yield "changes the paper"

    left, bottom, right, top = printed_area(pdf, width, height)
    room_across, room_up = (72 * (side - 2 * margin) for side in paper)
    if min(left, bottom, 72 * paper[0] - right, 72 * paper[1] - top) < 72 * margin - SLACK:
        yield "is cut off"
    if abs((right - left) * height / width - (top - bottom)) > SLACK:
        yield "loses its proportions"
    if right - left < room_across - SLACK and top - bottom < room_up - SLACK:
        yield "is smaller than would fit"


# These make every kind of picture, and solutions from the shortest to the longest.
pictures = save_pictures(
    "--number 201 --cards 4 --variations",
    "--number 8 --hint --variations",
    "--number 5 --cards 8 --variations",
)
faults = []
with new_tab() as tab:
    for picture in pictures:
        view = re.search(rb'viewBox="0 0 (\d+) (\d+)"', picture.read_bytes())
        width, height = int(view[1]), int(view[2])
        tab.open(picture)
        shown = tab.evaluate("document.querySelector('rect').getBoundingClientRect().toJSON()")
        if (shown["width"], shown["height"]) != (840, height):
            faults.append(f"{picture.name} has the wrong size on screen")

        for name, paper in PAPERS.items():
            for margins, margin in MARGINS.items():
                for fault in faults_in(tab.pdf(*paper, margin), width, height, paper, margin):
                    faults.append(f"{picture.name}, on {name} with {margins}, {fault}")

sys.exit("\n".join(faults) or 0)
