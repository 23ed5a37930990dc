#!/usr/bin/env python3
"""Lays $PROGRAM's enlarged rules over photocopies of its plain ones. A point is x + yj."""
import random
import subprocess
import xml.etree.ElementTree as ET

from formulas import ALL, ON_D, ROUNDING, SVG, numbers, run

SIZES = {"x", "y", "cx", "cy", "r", "font-size", "stroke-width", "stroke-dasharray"}


def ends_of(path):
    x1, y1, x2, y2 = numbers(path.get("d"))
    return complex(x1, y1), complex(x2, y2)


def card_of(part):
    """The card's bottom right corner, going by the lines to cut along."""
    if part.get("id") in ("base", "dial"):
        return 2 * float(part[0].get("r")) * (1 + 1j)
    cuts = [ends_of(path) for path in part.findall(SVG + "path[@class='cut']")]
    return complex(max(a.real for a, b in cuts if a.real == b.real), max(a.imag for a, b in cuts if a.imag == b.imag))


def outside(point, card):
    return max(-point.real, -point.imag, (point - card).real, (point - card).imag)


def check_line(plain, large, times, card):
    """An end is where a photocopy has it, unless that's too far off the card."""
    slack = times * ROUNDING
    reach = 2 if plain.get("class") == "cut" else 0.8
    start, end = (times * point for point in ends_of(plain))
    for copied, drawn in zip((start, end), ends_of(large)):
        if abs(drawn - copied) > slack:
            assert outside(copied, card) > reach - slack and outside(drawn, card) > 0
            assert abs(((drawn - start) / (end - start)).imag * (end - start)) < slack
        assert outside(drawn, card) < reach + ROUNDING

    if dashes := large.get("stroke-dasharray"):
        periods = abs(ends_of(large)[0] - start) / sum(numbers(dashes))
        assert abs(periods - round(periods)) < 0.01


def check_part(plain, large, times):
    """Returns how many holes it has."""
    card, holes = card_of(large), 0
    assert abs(card - times * card_of(plain)) < times * ROUNDING
    for before, after in list(zip(plain.iter(), large.iter(), strict=True))[1:]:
        assert (after.tag, after.text, after.keys()) == (before.tag, before.text, before.keys())
        for name, value in before.items():
            if name == "d":
                check_line(before, after, times, card)
            elif (name, value) == ("r", "1.5"):
                assert after.get("r") == "1.5"
                holes += 1
            elif name == "transform":
                assert after.get(name) == f"{value.split()[0]} {after.get('x')} {after.get('y')})"
            elif name in SIZES:
                pairs = zip(numbers(value), numbers(after.get(name)), strict=True)
                assert all(abs(times * a - b) < times * ROUNDING for a, b in pairs), name
            else:
                assert after.get(name) == value, name
    return holes


def check(rule, times):
    print(rule, times)
    plain, large = (
        ET.fromstring(run(*rule.split(), *option, stderr=subprocess.PIPE)).findall(SVG + "g")
        for option in ((), ("--enlarge", times))
    )
    assert [part.get("id") for part in large] == [part.get("id") for part in plain]
    for before, after in zip(plain, large):
        if before.get("id") in ("guide", "bar"):
            assert list(map(ET.tostring, after)) == list(map(ET.tostring, before))
        else:
            assert check_part(before, after, times) == rule.startswith("circular")


for times in range(1, 11):
    check("straight", times)
    check("circular", times)

check(f"straight -l 1000 -g 2 --top {ALL} --slide {ALL}", 10)
check(f"circular -d 1000 -g 5 --base {ALL} --dial {ALL}", 10)
check("straight -p slide -p cursor", 3)

# Each scale takes a turn at the edges, where ticks have feet.
chance = random.Random(1)
for name in ON_D:
    size = chance.randint(42_400, 200_000) / 1000
    check(f"straight -l {size} --top {name} --slide {name} --bottom {name}", chance.randint(2, 10))
    check(f"circular -d {size} --base {name} --dial {name}", chance.randint(2, 10))
