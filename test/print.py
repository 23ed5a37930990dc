#!/usr/bin/env python3
"""Prints $PROGRAM's pages to PDF from Chromium, with its usual settings, and measures what comes out."""
import os
import random
import re
import shutil
import subprocess
import sys
import tempfile
import zlib

from formulas import run

POINT = 25.4 / 72
NUMBER = r"-?[\d.]+"

CHROMIUM = shutil.which("chromium") or shutil.which("chromium-browser")
if not CHROMIUM:
    with open(os.environ["SKIP_FILE"], "w") as reason:
        reason.write("it needs Chromium")
    sys.exit()


def printed(path):
    with tempfile.TemporaryDirectory() as folder:
        # The pages are our own, and Chromium's sandbox can't start in most containers.
        options = "--headless", "--no-sandbox", "--disable-background-networking", f"--user-data-dir={folder}"
        command = CHROMIUM, *options, f"--print-to-pdf={folder}/page.pdf", os.path.abspath(path)
        subprocess.run(command, check=True, capture_output=True, timeout=120)
        with open(f"{folder}/page.pdf", "rb") as file:
            return file.read().decode("latin-1")


def bar_in(pdf):
    """The bar's distance from the left of the paper, and its length. It's a page's last level line."""
    stream = re.search(r"stream\n(.*?)\nendstream", pdf, re.DOTALL)[1]
    drawing = zlib.decompress(stream.encode("latin-1")).decode("latin-1")
    left, scale, saved = 0, POINT, []
    for line in drawing.splitlines():
        if line == "q":
            saved.append((left, scale))
        elif line == "Q":
            left, scale = saved.pop()
        elif transform := re.fullmatch(rf"({NUMBER}) \S+ \S+ \S+ ({NUMBER}) \S+ cm", line):
            left, scale = left + scale * float(transform[2]), scale * float(transform[1])
        elif step := re.fullmatch(rf"({NUMBER}) ({NUMBER}) ([ml])", line):
            x, y = left + scale * float(step[1]), step[2]
            if step[3] == "l" and y == start[1]:
                bar = start[0], x - start[0]
            start = x, y
    return bar


def check(rule, width, height):
    print(rule, width, height)
    *lines, total = run(*rule.split(), "--paper", f"{width}x{height}", "-o", "rule", stderr=subprocess.PIPE).splitlines()
    size = sorted((width, height), reverse=total.endswith("landscape"))
    for line in lines:
        pdf = printed(line.split()[0])
        sheets = [[float(side) * POINT for side in box] for box in re.findall(r"/MediaBox \[0 0 (\S+) (\S+)\]", pdf)]
        left, length = bar_in(pdf)
        assert len(sheets) == 1 and abs(length - 50) < 0.1 and abs(left - 8) < 0.1, (line, sheets, left, length)

        # Chromium rounds a paper's size to whole points, and then to its own dots.
        assert all(abs(got - wanted) < 0.5 for got, wanted in zip(sheets[0], size)), (line, sheets)


# The named papers, the smallest and the largest. A rule lies on its side, unless it's split.
for paper in (210, 297), (297, 420), (215.9, 279.4), (215.9, 355.6), (2000, 2000):
    check("straight", *paper)
    check("circular", *paper)
check("circular -p cursor", 100, 100)
check("straight -p slide", 100, 2000)

chance = random.Random(1)
for _ in range(10):
    rule = chance.choice(["straight -p slide", "circular -p dial"])
    check(rule, *(chance.randint(100_000, chance.choice([300_000, 2_000_000])) / 1000 for _ in range(2)))
