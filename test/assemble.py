#!/usr/bin/env python3
"""Prints $PROGRAM's pages as they're listed, and joins the pieces at their marks.

What comes out is compared with the parts that the program draws without --paper. A box is
(left, top, right, bottom), in millimeters.
"""
import itertools
import os
import random
import re
import subprocess
import tempfile
import xml.etree.ElementTree as ET
from collections import Counter

from formulas import ALL, ROUNDING, SVG, numbers, run


def ink_of(group):
    return [element for element in group.iter() if element.tag in (SVG + "path", SVG + "circle", SVG + "text")]


def identity(element):
    return element.text, tuple(element.items())


def box_of(element):
    """Text is taken as its anchor."""
    if element.tag == SVG + "path":
        x1, y1, x2, y2 = numbers(element.get("d"))
        return min(x1, x2), min(y1, y2), max(x1, x2), max(y1, y2)
    if element.tag == SVG + "circle":
        x, y, radius = (float(element.get(name)) for name in ("cx", "cy", "r"))
        return x - radius, y - radius, x + radius, y + radius
    return (float(element.get("x")), float(element.get("y"))) * 2


def moved(box, x, y):
    return box[0] + x, box[1] + y, box[2] + x, box[3] + y


def touch(a, b):
    return a[0] <= b[2] and b[0] <= a[2] and a[1] <= b[3] and b[1] <= a[3]


class Piece:
    """`frame` is what it shows and `cuts` are its joins along each axis, both as places on the part."""

    def __init__(self, group):
        clip, window, *marks, self.label = group
        assert window.get("clip-path") == f"url(#{clip.get('id')})"
        x, y, width, height = (float(clip[0].get(name)) for name in ("x", "y", "width", "height"))
        self.boxes = [(x, y, x + width, y + height), *map(box_of, [*marks, self.label])]
        left, top = (-shift for shift in numbers(window[0].get("transform")))
        self.frame, *lines, _ = (moved(box, left, top) for box in self.boxes)
        self.cuts = []
        for axis in (0, 1):
            ends = Counter(line[axis] for line in lines if line[axis] == line[axis + 2])
            assert set(ends.values()) <= {2}
            self.cuts.append(sorted(ends))
        self.ink = set(map(identity, ink_of(window)))


def check_page(path, names, size, footer):
    """Returns the group for each name."""
    document = ET.parse(path).getroot()
    width, height = size
    assert (document.get("width"), document.get("height")) == (f"{width:g}mm", f"{height:g}mm")
    assert numbers(document.get("viewBox")) == [0, 0, width, height]
    ids = [element.get("id") for element in document.iter() if element.get("id")]
    assert len(set(ids)) == len(ids)

    *groups, bar, label = everything = document.findall(SVG + "g")
    assert len(groups) == len(names) and [text.text for text in label] == [footer]
    assert box_of(bar[1])[::2] == (0, 50)
    extents = []
    for group in everything:
        boxes = Piece(group).boxes if group[0].tag == SVG + "clipPath" else map(box_of, ink_of(group))
        lefts, tops, rights, bottoms = zip(*boxes)
        box = moved((min(lefts), min(tops), max(rights), max(bottoms)), *numbers(group.get("transform")))
        assert min(box[0], box[1], width - box[2], height - box[3]) > 5
        extents.append(box)
    assert not any(touch(a, b) for a, b in itertools.combinations(extents, 2))
    return dict(zip(names, groups))


def check_neighbors(line, axis):
    """Along a row or a column, the marks of neighbors meet in the middle of a 10 mm overlap."""
    assert sum(len(piece.cuts[axis]) for piece in line) == 2 * (len(line) - 1)
    for first, second in zip(line, line[1:]):
        places = first.cuts[axis][-1], second.cuts[axis][0], first.frame[axis + 2] - 5, second.frame[axis] + 5
        assert max(places) - min(places) < ROUNDING


def check_joined(pieces, whole):
    across = sum(piece.frame[1] < 0 for piece in pieces)
    for start in range(0, len(pieces), across):
        check_neighbors(pieces[start : start + across], 0)
    for start in range(across):
        check_neighbors(pieces[start::across], 1)

    boxes = {identity(element): box_of(element) for element in ink_of(whole)}
    for piece in pieces:
        assert {ink for ink, box in boxes.items() if touch(box, piece.frame)} <= piece.ink <= boxes.keys()
    for box, axis in itertools.product(boxes.values(), (0, 1)):
        assert pieces[0].frame[axis] <= box[axis] and box[axis + 2] < pieces[-1].frame[axis + 2] + ROUNDING


def check(rule, width, height, copies):
    print(rule, width, height, copies)
    sheet = ET.fromstring(run(*rule.split(), stderr=subprocess.PIPE))
    wholes = {group.get("id"): group for group in sheet.findall(SVG + "g") if group.get("id") != "bar"}
    printed, groups, sheets = [], {}, 0
    with tempfile.TemporaryDirectory() as folder:
        options = "--paper", f"{width}x{height}", "--copies", copies, "-o", f"{folder}/rule.svg"
        *lines, total = run(*rule.split(), *options, stderr=subprocess.PIPE).splitlines()
        size = sorted((width, height), reverse=total.endswith("landscape"))
        assert len(os.listdir(folder)) == len(lines) == len({line.split(": ")[1] for line in lines})
        for number, line in enumerate(lines, 1):
            path, prints, contents = re.fullmatch(r"(.*) x(\d+): (.*)", line).groups()
            assert path == f"{folder}/rule-{number}.svg"
            groups |= check_page(path, contents.split(", "), size, f"Page {number} of {len(lines)}")
            printed += contents.split(", ") * int(prints)
            sheets += int(prints)

    assert total.startswith(f"sheets: {sheets}, ") and set(Counter(printed).values()) == {copies}
    assert list(dict.fromkeys(name.split()[0] for name in printed)) == list(wholes)
    for part, whole in wholes.items():
        names = [name for name in groups if name.split()[0] == part]
        if part == "guide":
            assert names == [part] and groups[part][0].text.startswith("First join") == (len(groups) > len(wholes))
        elif names == [part]:
            assert list(map(identity, ink_of(groups[part]))) == list(map(identity, ink_of(whole)))
        else:
            pieces = [Piece(groups[name]) for name in names]
            assert names == [f"{part} {n + 1}/{len(names)}" for n in range(len(names))]
            assert names == [piece.label.text for piece in pieces]
            check_joined(pieces, whole)


check("straight", 215.9, 279.4, 1)
check("straight -l 1000", 210, 297, 30)
check("circular -d 100", 210, 297, 25)
check("circular -d 300", 210, 297, 1)
check("circular -d 700 -p cursor", 210, 297, 9)
check(f"straight -l 30 --top {ALL} --slide {ALL}", 100, 100, 2)

# The largest sizes, with the most copies.
check("straight -l 10000 -g 2", 210, 297, 200)
check("circular -d 10000 -g 10", 2000, 2000, 200)
check("straight -l 1000 -g 2 --enlarge 10", 2000, 2000, 200)
check("circular -d 1000 -g 10 --enlarge 10", 2000, 2000, 200)

chance = random.Random(1)
for _ in range(40):
    shape = chance.choice(["straight -g 1 -l", "circular -g 1 -d"])
    paper = (chance.randint(1000, 3000) / 10 for _ in range(2))
    check(f"{shape} {chance.randint(100_000, 400_000) / 1000}", *paper, chance.randint(1, 30))

# An enlarged part has no more room around it than a plain one, whether or not it's split.
check("straight --enlarge 4", 210, 297, 1)
check("circular --enlarge 4", 210, 297, 1)
for times in range(2, 11):
    for rule in ("straight -l 100 -g 1", "circular -d 100 -g 1"):
        check(f"{rule} --enlarge {times}", 2000, 2000, 3)
        paper = (chance.randint(300 * times + 400, 1000 * times) / 10 for _ in range(2))
        check(f"{rule} --enlarge {times}", *paper, chance.randint(1, 3))

# If a later page can't be saved, nothing is listed.
os.mkdir("blocked-2.svg")
result = subprocess.run([os.environ["PROGRAM"], *"straight --paper letter -o blocked".split()], capture_output=True)
assert (result.returncode, result.stdout) == (1, b"") and b"blocked-2.svg" in result.stderr
