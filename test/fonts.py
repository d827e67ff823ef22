#!/usr/bin/env python3
# Has Chromium set the pictures that $PROGRAM saves in both fonts, and looks for words that collide.
import subprocess
import sys

from chromium import new_tab, save_pictures, skip

FONTS = ["Liberation Serif", "DejaVu Serif"]  # The first has the widths of Times.

# Given a font, this lists the faults. A row of type reaches from its tallest letter to its lowest.
FIND_FAULTS = """font => {
  document.documentElement.setAttribute("font-family", font);
  const painted = "text, path, circle, rect:not([fill=none], [opacity])";
  const marks = [...document.querySelectorAll(painted)].map(element => {
    const box = element.getBoundingClientRect().toJSON();
    if (element.tagName != "text") return { ...box, name: "a shape" };
    const { d: scale, f: top } = element.getCTM();
    const baseline = top + scale * element.getAttribute("y");
    const size = scale * element.getAttribute("font-size");
    const name = `"${element.textContent}"`;
    return { ...box, top: baseline - 0.76 * size, bottom: baseline + 0.22 * size, name, size };
  });
  const overlap = (a, b) => a.left < b.right && b.left < a.right && a.top < b.bottom && b.top < a.bottom;
  const holds = (a, b) => a.left <= b.left && b.right <= a.right && a.top <= b.top && b.bottom <= a.bottom;
  return marks.flatMap((mark, at) => !mark.size ? [] : [
    ...holds(marks[0], mark) ? [] : [`${mark.name} is off the page`],
    ...marks.slice(at + 1).filter(later => overlap(mark, later))
      .map(later => `${mark.name} is under ${later.name}`),
  ]);
}"""

# After No. 108 come long headings side by side, a ten in a hand of eight, and the longest number.
RUNS = [
    "--number 108",
    "--number 403 --cards 7 --variations",
    "--number 5 --cards 8 --hint --variations",
    "--number 9223372036854775807 --trumps diamonds --variations",
]
faults = []
with new_tab() as tab:
    installed = subprocess.run(["fc-list", ":", "family"], capture_output=True, text=True).stdout
    if not all(font in installed.splitlines() for font in FONTS):
        skip(f"{' or '.join(FONTS)} isn't installed")

    for picture in save_pictures(*RUNS):
        tab.open(picture)
        for font in FONTS:
            for fault in tab.evaluate(f"({FIND_FAULTS})({font!r})"):
                faults.append(f"{picture.name}, in {font}: {fault}")

sys.exit("\n".join(faults) or 0)
