#!/usr/bin/env python3
"""Saves $PROGRAM's pages in real folders, where other things have the names of later pages."""
import os
import subprocess
from pathlib import Path


def states(folder):
    """All that could show that something was changed, replaced or read."""
    stats = {str(path): path.lstat() for path in Path(folder).iterdir()}
    return {name: (stat.st_ino, stat.st_ctime_ns, stat.st_atime_ns) for name, stat in stats.items()}


def check(stem, numbers):
    """Saves one page, and expects a warning of the pages with those numbers."""
    before = states(Path(stem).parent)
    command = os.environ["PROGRAM"], "circular", "--paper", "a4", "-o", stem
    result = subprocess.run(command, check=True, capture_output=True, encoding="utf-8", timeout=60)
    assert result.stdout == f"{stem}-1.svg x1: base, dial, cursor, guide\nsheets: 1, portrait\n"

    names = ", ".join(f"{stem}-{number}.svg" for number in numbers)
    assert result.stderr == f"sliderule: already there, and not part of this rule: {names}\n", result.stderr
    after = states(Path(stem).parent)
    del after[f"{stem}-1.svg"]
    assert after == before


# Anything takes a name. Opening the pipe would wait forever.
os.makedirs("odd/rule-2.svg")
os.mkfifo("odd/rule-3.svg")
os.symlink("missing", "odd/rule-4.svg")
os.symlink("rule-5.svg", "odd/rule-5.svg")
os.symlink(os.getcwd(), "odd/rule-6.svg")
Path("odd/rule-7.svg").touch(mode=0)
check("odd/rule", range(2, 8))

# The longest warning isn't cut short.
os.mkdir("full")
stem = "full/" + 'Mrs Ó\'s "class" ' * 10
for number in range(2, 102):
    Path(f"{stem}-{number}.svg").write_text("old")
check(stem, range(2, 101))

# From page 10 on, these names are too long to look up.
os.mkdir("long")
stem = "long/" + "n" * (os.pathconf("long", "PC_NAME_MAX") - len("-1.svg"))
Path(f"{stem}-9.svg").write_text("old")
check(stem, [9])
