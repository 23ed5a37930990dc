#!/usr/bin/env python3
"""Reads the sheets that $PROGRAM writes as they'd be printed, with every transform applied.

A point is a complex number, x + yj, in millimeters from the sheet's top left corner.
"""
import cmath
import itertools
import math
import random
import re
import subprocess
import xml.etree.ElementTree as ET
from collections import namedtuple
from fractions import Fraction

from formulas import ALL, ON_D, ROUNDING, SVG, along, run

# A line's points are its ends, a circle's are its four extremes, and a text's is its anchor. `up` is
# the way that its letters stand.
Mark = namedtuple("Mark", "element part group points up")


def transformed(point, transform):
    for name, inside in reversed(re.findall(r"(\w+)\((.*?)\)", transform)):
        numbers = [float(word) for word in inside.split()]
        if name == "translate":
            point += complex(*numbers)
        else:
            assert name == "rotate", name
            center = complex(*numbers[1:])
            point = center + (point - center) * cmath.rect(1, math.radians(numbers[0]))
    return point


def marks_in(parent, transform="", part=None, group=None):
    for element in parent:
        whole = f"{transform} {element.get('transform', '')}"
        tag = element.tag.removeprefix(SVG)
        if tag == "g":
            yield from marks_in(element, whole, element.get("id", part), element.get("class"))
        elif tag != "rect":
            points = [transformed(point, whole) for point in points_of(tag, element)]
            up = transformed(-1j, whole) - transformed(0, whole)
            yield Mark(element, part, group, points, up)


def points_of(tag, element):
    if tag == "path":
        return [complex(*map(float, end.split())) for end in element.get("d")[1:].split("L")]
    if tag == "circle":
        center = complex(float(element.get("cx")), float(element.get("cy")))
        return [center + float(element.get("r")) * 1j**quarter for quarter in range(4)]
    assert tag == "text", tag
    return [complex(float(element.get("x")), float(element.get("y")))]


class PrintedScale:
    def __init__(self, marks, part, name):
        self.name = name
        self.marks = [mark for mark in marks if (mark.part, mark.group) == (part, f"scale {name}")]
        self.tips = [mark.points[1] for mark in self.marks if mark.element.get("class") == "tick"]
        self.is_ring = part in ("base", "dial")
        self.center = sum(next(mark for mark in marks if mark.part == part).points) / 4
        self.start = min(tip.real for tip in self.tips)
        self.length = max(tip.real for tip in self.tips) - self.start

    def place(self, point):
        """How far along the scale a point is, from 0 to 1."""
        if self.is_ring:
            return cmath.phase((point - self.center) * 1j) / math.tau % 1
        return (point.real - self.start) / self.length

    def is_at(self, point, place):
        miss = abs(self.place(point) - place)
        if self.is_ring:
            return min(miss, abs(1 - miss)) * math.tau * abs(point - self.center) < ROUNDING
        return miss * self.length < ROUNDING

    def is_upright(self, mark):
        outward = mark.points[0] - self.center if self.is_ring else -1j
        return abs(cmath.phase(mark.up / outward)) < 0.001

    def numerals(self):
        """From the low end to the high end, after any at the top of a ring."""

        def order(mark):
            if self.is_ring and self.is_at(mark.points[0], 0):
                return -1
            place = self.place(mark.points[0])
            return 1 - place if self.name in ("CI", "DI") else place

        texts = [mark for mark in self.marks if mark.element.text and not is_blue(mark)]
        # The scale's name is bold, and its formula is past its end.
        texts = [mark for mark in texts if mark.element.get("font-weight") != "bold"]
        return sorted((mark for mark in texts if self.place(mark.points[0]) < 1.001), key=order)


def is_blue(mark):
    return mark.element.get("fill") == "#1545b0"


def check_numerals(scale):
    """Reads each numeral as README.md says to, and returns how many there were."""
    whole, power = None, 1
    numerals = scale.numerals()
    for mark in numerals:
        text, is_large = mark.element.text, mark.element.get("font-size") == "2.7"
        if text == "e":
            value = math.e
        elif text.endswith("k"):
            value = Fraction(text[:-1]) * 1000
        elif text.startswith(".") and scale.name != "L":
            value = whole + Fraction(text)
        elif scale.name == "K" and is_large and text in ("10", "100", "1000"):
            value = power = int(text)
        else:
            value = Fraction(text) * (power if is_large else 1)

        place = along(scale.name, value)
        assert scale.is_at(mark.points[0], place) and scale.is_upright(mark), (scale.name, text)
        assert any(scale.is_at(tip, place) for tip in scale.tips), (scale.name, text)
        if is_large:
            whole = value
    return len(numerals)


def check_dashes(scale):
    """A mark is dashed just if it has no numeral, and still has ink at its baseline and its tip."""
    numerals = [mark.points[0] for mark in scale.numerals()]
    bare = [end for end in (0, 1) if not any(scale.is_at(point, end) for point in numerals)]
    for mark in scale.marks:
        if mark.element.get("class") != "tick":
            continue
        foot, tip = mark.points
        dashes = mark.element.get("stroke-dasharray")
        assert bool(dashes) == any(scale.is_at(tip, end) for end in bare), scale.name
        assert (mark.element.get("stroke"), mark.element.get("stroke-width")) == ("#000", "0.15")
        if dashes:
            dash, space = map(float, dashes.split())
            length = abs(tip - foot)
            assert space >= 0.2 and length >= 3 * dash + 2 * space, scale.name
            # The baseline is 3.3 mm from the tip, and a cut along it may stray a little.
            for from_tip in (0, 3, 3.15, 3.3 - ROUNDING):
                assert (length - from_tip) % (dash + space) < dash, (scale.name, from_tip)


def check_constants(scale, values):
    names = [mark for mark in scale.marks if is_blue(mark)]
    pointers = [mark.points for mark in scale.marks if mark.element.get("class") == "pointer"]
    assert [name.element.text for name in names] == list(values), scale.name
    assert len(pointers) == 2 * len(names), scale.name
    for name, stem, (bend, top) in zip(names, pointers[::2], pointers[1::2]):
        place = along(scale.name, values[name.element.text]) % 1
        assert all(scale.is_at(point, place) for point in stem) and bend == stem[1], scale.name
        assert abs(top - name.points[0]) < 2 and scale.is_upright(name), scale.name


def check_layout(document, marks):
    _, _, width, height = map(float, document.get("viewBox").split())
    boxes = []
    for _, part in itertools.groupby(marks, lambda mark: mark.part):
        xs, ys = zip(*((point.real, point.imag) for mark in part for point in mark.points))
        assert 0 < min(xs) and max(xs) < width and 0 < min(ys) and max(ys) < height
        boxes.append((min(xs), max(xs), min(ys), max(ys)))
    for a, b in itertools.combinations(boxes, 2):
        assert a[1] < b[0] or b[1] < a[0] or a[3] < b[2] or b[3] < a[2], (a, b)

    by_bar = [mark for mark in marks if mark.part in ("guide", "bar")]
    assert " ".join(mark.element.text or "" for mark in by_bar).count("this bar is 50 mm long") == 1
    bar, first, last = (mark.points for mark in by_bar if not mark.element.text)
    assert abs(bar[1] - bar[0] - 50) < ROUNDING and abs(last[0] - first[0] - 50) < ROUNDING


def check_sheet(*arguments, constants=None):
    """Returns how many numerals each scale has."""
    document = ET.fromstring(run(*arguments, stderr=subprocess.PIPE))
    marks = list(marks_in(document))
    check_layout(document, marks)
    counts = []
    for part, group in {(mark.part, mark.group) for mark in marks if mark.group}:
        scale = PrintedScale(marks, part, group.removeprefix("scale "))
        counts.append(check_numerals(scale))
        check_dashes(scale)
        if constants and scale.name in ("C", "D", "CI", "DI", "A", "B"):
            check_constants(scale, constants)
    return counts


def check_cramped(length, gap, *arguments):
    """Checks a rule whose shortest scale has that length. Only real want of room may refuse it."""
    try:
        check_sheet(*arguments, "-g", gap, "-c", "none")
    except subprocess.CalledProcessError as error:
        is_crowded = "too short for that gap" in error.stderr and gap > 0.026 * length
        is_tiny = "too short for its numerals" in error.stderr and length < 4.5
        assert error.returncode == 2 and (is_crowded or is_tiny), (arguments, gap, error.stderr)
    except Exception as error:
        raise AssertionError(arguments, gap) from error


for shape in ("straight", "circular"):
    assert min(check_sheet(shape, constants={"π": math.pi, "e": math.e})) >= 10

KNOWN = {"π": math.pi, "e": math.e, "√2": math.sqrt(2), "R": math.degrees(1), "g": 9.81}
for rule in (
    ("straight", "-l", 900, "--top", ALL, "--slide", ALL, "--bottom", "none"),
    ("circular", "-d", 750, "-g", 2, "--base", ALL, "--dial", ALL),
):
    counts = check_sheet(*rule, "-c", "pi,e,root2,radian,g=9.81", constants=KNOWN)
    assert len(counts) == 28 and min(counts) >= 10

# Enlarged parts lie apart too, on a sheet whose bar is still true.
for shape, times in itertools.product(("straight", "circular"), range(2, 11)):
    document = ET.fromstring(run(shape, "--enlarge", times))
    check_layout(document, list(marks_in(document)))

# Every choice of parts has one bar, on a rule that's narrower than the bar too.
for rules, parts in (
    (["straight", "straight -l 10 -g 0.2"], ["body", "slide", "cursor", "straps", "guide"]),
    (["circular", "circular -d 47 --base D --dial C"], ["base", "dial", "cursor", "guide"]),
):
    for rule, count in itertools.product(rules, range(len(parts))):
        for chosen in itertools.combinations(parts, count + 1):
            check_sheet(*rule.split(), *(f"--part={part}" for part in chosen))

# Numerals go wrong where some are left out, and then only at a few sizes. So this tries many.
chance = random.Random(1)
for name in ON_D:
    for step in range(80):
        length = 4 + step / 2
        gap = round(chance.uniform(0.2, 0.2 + length / 25), 2)
        check_cramped(length, gap, "straight", "-l", length, "--top", "none", "--slide", name, "--bottom", name)

        # The dial's ticks end 11.5 mm inside the base's edge.
        diameter = 47 + step
        gap = round(chance.uniform(0.5, diameter / 12), 2)
        length = math.pi * (diameter - 23)
        check_cramped(length, gap, "circular", "-d", diameter, "--base", name, "--dial", name)

# The smallest wheels, whose dials' rings come nearest to the center.
for name, diameter in itertools.product(ON_D, (42.4, 44, 45.5)):
    check_cramped(math.pi * (diameter - 23), 0.5, "circular", "-d", diameter, "--base", name, "--dial", name)
