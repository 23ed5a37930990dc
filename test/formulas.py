"""What the scripts share: ways to run $PROGRAM and read its numbers, and the scales' formulas, written afresh."""
import math
import os
import re
import subprocess

SVG = "{http://www.w3.org/2000/svg}"
ROUNDING = 0.002  # The SVG is written to the nearest micrometer.

# The number on D that a value is in line with.
ON_D = {
    "C": lambda x: x,
    "D": lambda x: x,
    "CI": lambda x: 10 / x,
    "DI": lambda x: 10 / x,
    "A": math.sqrt,
    "B": math.sqrt,
    "K": lambda x: x ** (1 / 3),
    "L": lambda x: 10**x,
    "S": lambda x: 10 * math.sin(math.radians(x)),
    "T": lambda x: 10 * math.tan(math.radians(x)),
    "ST": lambda x: 100 * math.radians(x),
    "LL1": lambda x: 100 * math.log(x),
    "LL2": lambda x: 10 * math.log(x),
    "LL3": math.log,
}
ALL = ",".join(ON_D)


def run(*arguments, stderr=None):
    command = [os.environ["PROGRAM"], *map(str, arguments)]
    return subprocess.run(command, check=True, stdout=subprocess.PIPE, stderr=stderr, encoding="utf-8").stdout


def numbers(text):
    return [float(word) for word in re.findall(r"-?[\d.]+", text)]


def along(scale, value):
    return math.log10(ON_D[scale](float(value)))
