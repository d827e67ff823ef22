#!/usr/bin/env python3
# Prints the pictures that $PROGRAM saves from Chromium, and looks at the PDFs.
import re
import sys

from chromium import new_tab, save_pictures

PAPERS = {"A4": (8.27, 11.69), "US Letter": (8.5, 11)}  # in inches
MARGINS = {"the usual margins": 0.4, "no margins": 0}


def faults_in(pdf):
    sheets = len(re.findall(rb"/Type /Page\b", pdf))
    if sheets != 1:
        yield f"takes {sheets} sheets"


faults = []
with new_tab() as tab:
    for picture in save_pictures("--number 8 --variations", "--number 5 --cards 8"):
        tab.open(picture)
        for paper, size in PAPERS.items():
            for margins, margin in MARGINS.items():
                for fault in faults_in(tab.pdf(*size, margin)):
                    faults.append(f"{picture.name}, on {paper} with {margins}, {fault}")

sys.exit("\n".join(faults) or 0)
