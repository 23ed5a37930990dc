#!/usr/bin/env python3
"""Measures the SVG that $PROGRAM writes, as someone with a ruler and a calculator would."""
import math
import xml.etree.ElementTree as ET
from fractions import Fraction

from formulas import ALL, ON_D, ROUNDING, SVG, along, run

STEPS = [digit * Fraction(10) ** power for power in range(-9, 5) for digit in (1, 2, 5)]


def drawn_ticks(document, part, scale):
    """Both ends of each tick, as (x, y, x, y)."""
    group = document.find(f"{SVG}g[@id='{part}']/{SVG}g[@class='scale {scale}']")
    paths = [path.get("d") for path in group.findall(f"{SVG}path[@class='tick']")]
    return [tuple(map(float, path[1:].replace("L", " ").split())) for path in paths]


def listed_values(scale, length, gap):
    """The values of the listed stretches, once it's clear that none could be finer."""
    values = set()
    for line in run("stretches", scale, "-l", length, "-g", gap).splitlines()[1:]:
        low, high, step, divisions = map(Fraction, line.split())
        assert step in STEPS and low + step * divisions == high, line
        values.update(low + step * i for i in range(int(divisions) + 1))
        for finer in STEPS[: STEPS.index(step)]:
            count = (high - low) / finer
            if count.denominator == 1:
                places = lambda i: along(scale, low + finer * i) * length
                spaces = (abs(places(i + 1) - places(i)) for i in reversed(range(int(count))))
                assert any(space < gap for space in spaces), f"{scale} could go by {finer}: {line}"
    return values


def check_straight(length, gap):
    document = ET.fromstring(
        run("straight", "-l", length, "-g", gap, "-c", "none", "--top", ALL, "--bottom", "none", "--slide", ALL)
    )
    _, _, width, height = document.get("viewBox").split()
    assert (document.get("width"), document.get("height")) == (f"{width}mm", f"{height}mm")

    for scale in ON_D:
        values = listed_values(scale, length, gap)
        rows = [line.split() for line in run("ticks", scale, "-l", length, "-g", gap).splitlines()[1:]]
        assert [Fraction(value) for value, _ in rows] == sorted(values), scale
        assert all(abs(float(mm) - along(scale, value) * length) < ROUNDING for value, mm in rows), scale

        places = {round(along(scale, value), 12) for value in values}
        expected = [15 + length * place for place in sorted(places | {0, 1})]
        for part in ("body", "slide"):
            drawn = sorted(tick[0] for tick in drawn_ticks(document, part, scale))
            assert len(drawn) == len(expected), (scale, part)
            assert all(abs(a - b) < ROUNDING for a, b in zip(drawn, expected)), (scale, part)
            assert all(b - a > gap - ROUNDING for a, b in zip(drawn, drawn[1:])), (scale, part)


def check_circular(diameter, gap, scale):
    document = ET.fromstring(
        run("circular", "-d", diameter, "-g", gap, "-c", "none", "--base", scale, "--dial", scale)
    )
    for part in ("base", "dial"):
        center = float(document.find(f"{SVG}g[@id='{part}']/{SVG}circle").get("cx"))
        ticks = drawn_ticks(document, part, scale)
        inner = min(math.hypot(t[i] - center, t[i + 1] - center) for t in ticks for i in (0, 2))
        turns = sorted(math.atan2(x - center, center - y) / math.tau % 1 for x, y, _, _ in ticks)
        assert turns[0] == 0, (scale, part)
        for before, after in zip(turns, turns[1:] + [1]):
            assert 2 * inner * math.sin(math.pi * (after - before)) > gap - ROUNDING, (scale, part)

        # It has the ticks of a straight scale that's as long as the circle at their inner ends.
        values = listed_values(scale, round(math.tau * inner, 3), gap)
        expected = sorted({round(along(scale, value), 12) % 1 for value in values} | {0})
        assert len(turns) == len(expected), (scale, part)
        assert all(abs(a - b) * math.tau * inner < ROUNDING for a, b in zip(turns, expected))


for length, gap in [(250, 0.5), (125, 0.7), (90, 2), (1000, 0.2)]:
    check_straight(length, gap)

for scale in ON_D:
    check_circular(140, 0.5, scale)
    check_circular(75, 1, scale)
